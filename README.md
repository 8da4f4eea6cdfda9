# flashstreams

A flash translation layer, as a Stet package. It predicts when each write will be overwritten, and
puts pages that should die together in the same block, so that cleaning has less to copy. The flash
is simulated in memory, with no power cuts or bad blocks.

## Using it

Add the package with `stet add PATH/TO/THIS/FOLDER mine/flashstreams`. Then:

```stet
import mine/flashstreams { Comparison, Options }

fn main() {
  var comparison = Comparison.new(Options { blocks: 256, capacity: 14_000, page_size: 4 })
  for tick in 0..100_000 {
    comparison.write(tick % 200, "scan")  // A sensor loop.
    if tick % 4 == 0 { comparison.write(200 + tick / 4 % 13_800, "haul") }  // A lasting record.
  }

  page = comparison.drive.read(200) else panic("it was written above")
  Console.print(page.utf8_lossy())
  Console.print("{comparison.report()}")
}
```

A `Comparison` runs a drive beside a single-stream twin. If you don't need the report, use
`Drive.new(options)`, which has the same `write`.

| A `Drive`'s call | What it does |
|-|-|
| `write(address, contents)` | Writes exactly one page. Fails for a bad address or size. |
| `read(address)` | Returns the page, or none if it was never written. |
| `counts()` | Returns the host writes, copies, flash writes and erases so far. |
| `predicted_life(address)` | Says how many writes a page written there now should survive, or `lasting`. |
| `group_for(life)`, `boundaries()` | Show how lives are grouped now. Group 0 is the shortest-lived. |
| `tag(address)` | Returns a page's group, prediction and time of writing. |
| `predictor_bytes()` | Returns the size of the prediction tables: at most 3,056 bytes by default. |

| Option | Default | Meaning |
|-|-|-|
| `blocks` | | Erase blocks on the flash, which must have fewer than 2^32 pages. |
| `capacity` | | Addresses that you can use. Two blocks for each group must be spare: see `options.max_capacity()`. |
| `pages_per_block` | 64 | |
| `page_size` | 4096 | Bytes in a page. With 0, the drive only counts. |
| `groups` | 6 | Lifetime groups, each with its own open block. |
| `ranges` | 1024 | Address ranges that the predictor tells apart, at two bytes each. |

## How it works

- **Predicting.** A page's spare area says when it was written, so an overwrite reveals how long it
  lived. Each address range keeps a moving average of the logarithms of those lives. A range that
  has seen no overwrite is predicted to last.
- **Grouping.** The boundaries follow a fading histogram of recent predictions, so that each group
  gets a similar share of the pages being written.
- **Cleaning.** A write cleans at most one block. It prefers one with many dead pages that has
  stopped losing more. A live page there that has outlived its prediction is expected to live at
  least as long again, and moves up a group or more.

## What it saves

demo/ is a mine truck with two sensor loops, route updates and lasting records.
`stet build demo/main.stet -o tmp/demo && tmp/demo` prints this, and then what the drive learned:

```text
               host writes   copies  flash writes  erases  amplification
single stream      528,000  712,374     1,240,374  18,870           2.35
by lifetime        528,000   73,392       601,392   8,891           1.14
Grouping saved 638,982 copies (89.7%).
```

`stet build bench/main.stet -o tmp/bench && tmp/bench` tries other patterns, on 4,096 blocks of which
an eighth are spare. These are its copies for each host write:

| Pattern | Single stream | By lifetime |
|-|-:|-:|
| The truck | 1.68 | 0.14 |
| The truck, with its layout moved three times | 1.96 | 0.23 |
| Nine writes in ten go to the first tenth of the addresses | 3.62 | 1.00 |
| The same, with the hot addresses scattered among the cold | 3.75 | 1.22 |
| Uniformly random | 2.96 | 2.98 |

A write took 80 to 320 ns there, with its cleaning but with no data to move.

Grouping isn't free on a small drive, where each group's two blocks use up much of the spare room. On
96 blocks (`tmp/bench 96`) the truck still gains, but random writes cost 6.06 copies against 3.28.
Use fewer groups on such a drive.

## What's proved

These hold for every call that returns.

- A read returns what was last written to its address. A write, and any cleaning that it causes,
  leaves every other address as it was, whatever was predicted.
- A write fails only for a bad address or size, and then it changes nothing.
- With any one set of boundaries, a longer predicted life never selects a shorter-lived group.
- The new prediction for a page that has outlived its old one selects a longer-lived group, if there
  is one. That the page lands in a block of that group is only tested.
- Flash writes, as the chip counts them, equal host writes plus reported copies, on both sides of a
  report. Each successful write counts once, and both sides have the same number.
- The range estimates take at most `2 * ranges` bytes, and learning doesn't add to them.

## What's only tested, or checked at run time

- Cleaning always finds room. It's tested on drives with the least spare room allowed. Running out
  would be a panic.
- The chip's rules, such as programming only erased pages and in order, are checked on every call.
- Predictions use only past writes. The drive is handed one write at a time, so it can't see later
  ones, and a test checks that each is placed by the prediction that stood before it arrived.
- The choice of block to clean is tested against a search of every block.
- How good the predictions are, how the boundaries adapt, how much is saved and how the report prints
  are only tested.
