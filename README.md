# flashstreams

This Stet package is a flash translation layer: the part of a drive that decides where on the flash
each write goes. It predicts when each write will be overwritten, and stores together the data that
should be overwritten together, so that the drive has less to copy when it makes room. The flash is
simulated in memory. You can run your own pattern of writes through it, and get a report of how much
copying that saved.

## The words used here

- The **host** is your program. It reads and writes one **page** of data at a time, at an **address**
  from 0 up to the drive's capacity. It can also **trim** addresses, which discards their data.
- Flash can't be overwritten in place, so each write takes a new page. The page that it replaces is
  then **dead**, and so is one that's trimmed. The others are **live**.
- Pages can only be erased a whole **block** at a time. **Cleaning** makes room by copying a block's
  live pages elsewhere and erasing it. Those **copies** are the cost that this package tries to cut.
- A page's **life** is the number of your writes from its own to the overwrite or trim that ends it,
  and its **age** is the number so far. A page that's overwritten by the very next write, or trimmed
  before it, has a life of 1. Copies and trims don't count as time. `lasting` is the life of a page
  that isn't expected to die.
- A **range** is a run of neighboring addresses. The drive keeps one **estimate** of life for each.
- A **group** takes the pages whose predicted lives lie between two **boundaries**, and fills blocks
  of its own. Group 0 is the shortest-lived. A **single stream** is a drive with only one group.
- A page's **tag** gives its group, its prediction and its time of writing. It's kept on the flash,
  in the page's spare area.

## An example

In your own Stet project, run `stet add PATH/TO/THIS/FOLDER mine/flashstreams`, and put this in
src/main.stet. A `Comparison` makes each write to a drive and to a single-stream twin.

```stet
import mine/flashstreams { Comparison, Options }

fn main() {
  var comparison = Comparison.new(Options { blocks: 256, capacity: 14_000, page_size: 4 })
  for tick in 0..100_000 {
    comparison.write(tick % 200, "scan")  // A sensor loop.
    if tick % 4 == 0 { comparison.write(200 + tick / 4 % 13_800, "haul") }  // A lasting record.
  }

  page = comparison.drive.read(200) else panic("it was written above")
  Console.print(page.utf8_lossy())
  Console.print("{comparison.report()}")
}
```

`stet run src/main.stet` prints the page that was read back, and then the report:

```text
haul
               host writes   copies  flash writes  erases  amplification
single stream      125,000  307,503       432,503   6,503           3.46
by lifetime        125,000        0       125,000   1,704           1.00
Grouping saved 307,503 copies (100.0%).
```

Amplification is the number of flash writes for each of yours. Once a trim has discarded a page, the
report ends with a line that says how many, such as "Trims discarded 1 page."

The twin has the same flash and capacity, gets the same writes, lives and trims, and chooses blocks
to clean in the same way. So the report shows the effect of grouping alone.

## Calls and options

If you don't need the report, use `Drive.new(options)`. A `Drive` has all of these calls. A
`Comparison` has `write`, `write_with_life` and `trim`, and you reach the rest through its `drive`.

| Call | What it does |
|-|-|
| `write(address, contents)` | Writes exactly one page. This is an **ordinary** write, whose life the drive predicts. It fails for a bad address or size. |
| `write_with_life(address, contents, life)` | Does the same, but this one page takes `life` as its prediction. It also fails if that isn't from 1 to `lasting`. |
| `read(address)` | Returns the page, or none if it was never written or has been trimmed. |
| `trim(first, count)` | Discards the data at a run of addresses, and returns how many held any. It fails if the run isn't all on the drive, or the count is negative. |
| `counts()` | Returns the host writes, copies, flash writes, erases and pages discarded so far. |
| `addresses_used()` | Says how many addresses hold data now, without a search. |
| `predicted_life(address)` | Returns the prediction that an ordinary write there would take now: how many writes its page should survive, or `lasting`. |
| `group_for(life)`, `boundaries()` | Show how lives are grouped now. |
| `tag(address)` | Returns a page's tag, which also says whether the prediction is a life that you gave. |
| `predictor_bytes()` | Returns the size of the prediction tables, which is at most 3,056 bytes by default. |

| Option | Default | Meaning |
|-|-|-|
| `blocks` | | The number of blocks on the flash. |
| `capacity` | | The number of addresses that you can use. |
| `pages_per_block` | 64 | The number of pages in a block. |
| `page_size` | 4096 | The number of bytes in a page. With 0, the drive stores no data and only counts. |
| `groups` | 6 | The number of groups, each with its own open block. |
| `ranges` | 1024 | The most ranges that the drive tells apart, at two bytes each. A range has `capacity / ranges` addresses, rounded up. |

## How it works

- **Predicting.** A page's tag says when it was written, so an overwrite or a trim reveals how long
  it lived. A range's estimate is a moving average of the logarithms of those lives. A range that
  has seen no page die is predicted to last. If you know better, `write_with_life` says how many
  writes one page will survive. Its range still learns only how long it really lived.
- **Sequences.** Pages that are written one after another to consecutive addresses form a sequence,
  and tend to die together. So an ordinary write takes the prediction of a sequence's first page,
  even in another range, if the write before it was ordinary too, went to the address just below,
  and left the sequence with fewer pages than a block holds. Any other starts a new sequence, with
  its range's estimate. A write that gives a life ends the sequence.
- **Grouping.** Each page goes to the group that its prediction selects when it's written or copied.
  The boundaries follow a fading histogram of recent predictions, including the lives that you gave,
  which has two buckets for each doubling of a life. Each group gets a similar share of the pages
  being written, in whole buckets. Each time that the boundaries move, they leave no group unused
  while another holds two buckets that are in use.
- **When the boundaries move.** They all start at `lasting`, and move after every `capacity / 16` of
  your writes, rounded down, or every 64 if that's more. Copies, trims and refused writes don't count.
- **Cleaning.** A write cleans at most one block. It prefers one with many dead pages that has
  stopped losing more. A live page there that has outlived its prediction is expected to live at
  least as long again, and moves up a group or more. That goes for a life that you gave too, unless
  your life already selects a longer-lived group than the page is in, or the last group.

## What it saves

These figures are for the patterns named, against the single stream described above. Read them with
the [limits](#limits) below.

The demo is a mine truck with two sensor loops, route updates and lasting records. In this folder,
`stet build demo/main.stet -o tmp/demo && tmp/demo` prints this, and then what the drive learned:

```text
               host writes   copies  flash writes  erases  amplification
single stream      528,000  712,374     1,240,374  18,870           2.35
by lifetime        528,000   86,047       614,047   9,089           1.16
Grouping saved 626,327 copies (87.9%).
```

The benchmark, `stet build bench/main.stet -o tmp/bench && tmp/bench`, tries other patterns on 4,096
blocks, of which an eighth are spare. These are its copies for each host write:

| Pattern | Single stream | By lifetime |
|-|-:|-:|
| The truck | 1.68 | 0.17 |
| The truck, with its layout moved three times | 1.96 | 0.23 |
| Nine writes in ten go to the first tenth of the addresses | 3.62 | 1.03 |
| The same, with the hot addresses scattered among the cold | 3.75 | 1.22 |
| Uniformly random | 2.96 | 2.98 |
| Deleted clips, without trims | 1.90 | 1.83 |
| The same clips, with trims | 0.22 | 0.22 |

A clip is a file at consecutive addresses, such as a camera writes. These have 10 pages each, in a
file system that's 60% full, and are deleted in random order.

A write took about 30 to 200 ns there, with its cleaning and any trims, but with no data to move.

Giving lives helps where one range mixes them. tests/savings.tests has a database that keeps its
index among its records. Its 414,336 writes cost the single stream 764,334 copies. They cost the
grouped drive 256,188 without lives, and 5,176 with them.

Sequences help where clips are written and replaced whole. tests/clips.tests fills a drive of 256
blocks and 14,336 addresses, and replaces 4,000 clips at random. These are its copies:

| Pages in a clip | Single stream | By lifetime |
|-:|-:|-:|
| 64 | 0 | 0 |
| 50 | 170,094 | 158,654 |
| 16 | 104,480 | 123,056 |

## Limits

**The drive**
- The flash never fails. No power cuts, bad blocks or wear are simulated.
- The flash must have fewer than 2^32 pages, and at most 2^56 bytes. One that's allowed but doesn't
  fit in the computer's memory ends the program.
- Two blocks for each group must be spare. `options.max_capacity()` gives the capacity that's left.
- Each option but `page_size` is a `Count`, which is from 1 to 2^32 - 1. Building `Options` with a 0
  panics, so check a number from outside with `Count.of(n)`.

**The figures**
- The single stream isn't the best that one could be. It chooses blocks to clean just as the grouped
  drive does, and one that cleans the emptiest block often copies less. On the database above, that
  would be 538,024 copies and not 764,334, so grouping without lives would save 52% and not 66%.
- The predictor keeps nothing in memory for each page, and relies on the tags. So a real device would
  pay one read of a spare area for each page that's overwritten or discarded.

**Where grouping doesn't help**
- Pages that die in random order have no life to predict. In the benchmark, uniformly random writes
  cost slightly more, and nearly all of the saving on deleted clips comes from the trims.
- Grouping isn't free on a small drive, or one near its `max_capacity()`, where each group's two
  blocks use up much of the spare room. On 96 blocks (`tmp/bench 96`) the truck still gains, but
  random writes cost 6.07 copies against 3.28. Use fewer groups on such a drive.
- Until the boundaries next move, unlike lives can share a group while others are unused. With a
  capacity of 14,336, lives of 2 and 200 share one until write 896.
- Groups get similar shares of the writes, and not lives that are alike. So when predictions are
  widely spread, a light sensor loop can share a group with pages that live 40 times as long.
- Only an overwrite or a trim teaches a range, so its estimate doesn't rise while it's idle. A loop
  that stopped a million writes ago is still predicted its old life.
- A page that outlives its prediction moves when its block is next cleaned, and no sooner.

**Clips, whose ends the drive can't know**
- Other writes in the middle of a clip break its sequence.
- Short clips that are replaced at random can still cost more than on a single stream.
- A sequence keeps its first page's prediction, but not its group. So if the boundaries move partway
  through a clip, its later pages can go to another group. With a capacity of 14,272, the 64-page
  clips above cost 95,083 copies against none. A capacity that's a multiple of 1,024 keeps the moves
  between such clips.

## What's proved

`stet prove --thorough` proves these rules. They hold for every drive that the options allow, after
any trims and writes of either kind. A longer-lived group is one with a higher number.

**Your data**
- A read returns what was last written to its address, unless that has been trimmed. A write, and
  any cleaning that it causes, leaves every other address as it was, whatever was predicted.
- A trimmed address reads as empty, and has no tag, until it's written again. Cleaning copies only
  pages that hold an address's data, so never a discarded one or an older one.
- A trim leaves the data and the tag of every address outside its run as they were.
- A trim fails only for a bad first address, a negative count or a run past the end, which are
  checked in that order, and then it changes nothing.
- A write fails only for a bad address, size or given life, and then it changes nothing.
  `write_with_life` checks them in that order.
- A write always finds room, and finishes after less than a block of copies.
- A block's pages are written in order, and never again until the block has been erased.
- Making a drive, reading, writing and trimming never panic, unless a count passes 2^56. Running out
  of the computer's memory isn't covered.
- A drive is refused only if its flash is too large, or lacks two spare blocks for each group.

**Where pages go**
- A new page's prediction is the life that you gave, or else what `predicted_life` said before the
  write. That's its sequence's prediction if it continues one, and otherwise its range's estimate.
- A sequence continues and ends just as "How it works" says. All of its pages are written with the
  same prediction, and it's never longer than a block. Reads, trims, cleaning and refused writes
  leave it as it was.
- A page that's written or copied goes to the group that its prediction selects at that moment.
- With any one set of boundaries, a longer predicted life never selects a shorter-lived group.
- The boundaries move at the writes that "How it works" gives, and at no others.
- When the boundaries move, each of the histogram's buckets that's in use gets a group of its own, if
  there are enough groups.
- A copied page that hasn't outlived its prediction keeps it.
- A copied page that has outlived it moves to a longer-lived group, or stays in the last. It keeps a
  life that you gave if that selects such a group, and otherwise gets a prediction that's greater
  than its age.
- No block ever holds pages of two groups.

**What the drive learns**
- A write teaches its range only how long the page that it replaces really lived, whatever life you
  gave either page. It changes no other range's estimate.
- Each page that a trim discards teaches its range once, in rising order of address, the life that
  it would have had if the next write had replaced it. Every other range keeps its estimate.
- Each life that a range learns brings its estimate nearer to that life on the estimates' logarithmic
  scale, unless it's there already, and never takes it past.
- A trim ages no page, writes and erases nothing, and doesn't change the boundaries or the histogram.

**The report's counts**
- Flash writes, as the chip counts them, equal host writes plus reported copies, on both sides of a
  report. Each successful write counts once.
- Flash writes also equal the pages of the blocks that were erased, plus the written pages that are
  still on the flash, whether live or dead.
- The twin has one group, and the drive's blocks, block size and capacity. It has had the same writes,
  to the same addresses and in the same order, and trims have discarded as many pages on it and left
  the same addresses empty.
- A trim returns how many addresses in its run held data, and the count of discarded pages is the sum
  of what trims returned. `addresses_used()` is the number of addresses that hold data.

**The predictor's memory**
- `predictor_bytes()` is at most `2 * ranges + 8 * groups + 960`, whatever the drive's size. That's
  the drive's own tally of its estimates, boundaries and histogram. It leaves out the three
  numbers that describe the latest sequence, and each page's tag, which is kept on the flash.
- Learning a life and moving the boundaries never allocate.

## What's only tested

`stet test --thorough` checks these on examples and on generated inputs, but they aren't proved.

- The report prints the right figures, amplification, percentage saved and line on trims. Tests read
  each figure back from its row and column.
- Cleaning chooses the best block, which is tested against a search of every block. It's only proved
  to choose a full block that has a dead page.
- A discarded page counts in that choice just as an overwritten one does.
- Each life moves an estimate as far as NOTES.md says, and the estimates' scale loses less than one
  part in 256.
- Grouping saves the copies that are given above for the demo, the database and whole clips. No
  saving is proved for any pattern, and the benchmark's figures are only measured.
- A life that you gave changes no estimate when its page is trimmed. It's proved to change none when
  the page is written, copied or overwritten.
- A `Comparison` predicts and places pages just as a `Drive` on its own would. It's proved to keep
  your data, and to count each write once.
- The histogram follows the recent predictions and given lives, and the groups get similar shares
  when there are more buckets in use than groups.
