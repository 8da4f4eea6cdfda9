// Measures copying and speed on several patterns of writes.
//
//     bench [BLOCKS]

import flashstreams { Count, Drive, Options }
import random
import unicode
import /demo/truck { Truck }

// After the drive is filled, it's overwritten this many times over.
const passes = 20

type Pattern = truck | moving_truck | hot_and_cold | scattered | uniform

fn trace_of(pattern: Pattern, capacity: Count) -> List<u32> {
  var rng = random.new(1), truck = Truck.new(capacity, 1)
  var addresses = List.filled_by(capacity, address => u32(address))
  tenth = capacity / 10
  for pass in 0..passes {
    for _ in 0..capacity {
      address = match pattern {
        :truck => truck.next_address()
        :moving_truck => (truck.next_address() + pass / 5 * capacity / 4) % capacity
        :hot_and_cold => rng.below(if rng.chance(0.9) { tenth } else { capacity })
        // Every tenth address is hot, so a range says nothing about its pages.
        :scattered => if rng.chance(0.9) { 10 * rng.below(tenth) } else { rng.below(capacity) }
        :uniform => rng.below(capacity)
      }

      addresses.push(u32(address))
    }
  }

  addresses
}

// Returns the copies and the time for each host write.
fn measure(options: Options, addresses: [u32]) -> List<Text> {
  var drive = Drive.new(options)
  start = Clock.monotonic()
  for address in addresses { drive.write(address, []) }
  seconds = (Clock.monotonic() - start).float_seconds()
  writes = F64(addresses.size)
  [(F64(drive.counts().copies) / writes).to_fixed(2), "{(1e9 * seconds / writes).to_fixed(0)} ns"]
}

fn main() -> u8 {
  argument = if Env.args() is [text, ..] { text.to_int() } else { 4096 }
  blocks = argument else return usage()
  if not 96 <= blocks < 1 << 26 { return usage() }

  // An eighth of the flash is spare.
  options = Options { blocks, capacity: blocks * 56, page_size: 0 }
  var rows: List<List<Text>> = [
    ["per write", "copies, 1 group", "time", "copies, 6 groups", "time"],
  ]
  for pattern in Pattern.all {
    addresses = trace_of(pattern, options.capacity)
    var row: List<Text> = [pattern.name]
    for groups in [1, 6] {
      row.append(measure(Options { ..options, groups }, addresses))
    }

    rows.push(row)
  }

  Console.print(unicode.format_table(rows, [:left, :right, :right, :right, :right]).trim_end())
  0
}

fn usage() -> u8 {
  Log.line("usage: bench [BLOCKS], with at least 96 blocks and fewer than 2^26")
  2
}
