// Measures copying and speed on several patterns of writes and trims.
//
//     bench [BLOCKS]

import flashstreams { Count, Drive, Options }
import random
import unicode
import /demo/truck { Truck }

// After the drive is filled, it's overwritten this many times over.
const passes = 20

// The file system keeps each clip in a slot of this many addresses, and stays this full. A size
// that divided a block would line the clips up with the blocks, and flatter the single stream.
const clip_pages = 10
const percent_full = 60

type Pattern = truck | moving_truck | hot_and_cold | scattered | uniform

type Step = write(u32) | trim_clip(u32)

fn filling(capacity: Count) -> List<Step> {
  List.filled_by(capacity, address => Step.write(u32(address)))
}

fn trace_of(pattern: Pattern, capacity: Count) -> List<Step> {
  var rng = random.new(1), truck = Truck.new(capacity, 1), steps = filling(capacity)
  tenth = capacity / 10
  for pass in 0..passes {
    for _ in 0..capacity {
      address = match pattern {
        :truck => truck.next_address()
        :moving_truck => (truck.next_address() + pass / 5 * capacity / 4) % capacity
        :hot_and_cold => rng.below(if rng.chance(0.9) { tenth } else { capacity })
        // Every tenth address is hot, so a range says nothing about its pages.
        :scattered => if rng.chance(0.9) { 10 * rng.below(tenth) } else { rng.below(capacity) }
        :uniform => rng.below(capacity)
      }

      steps.push(:write(u32(address)))
    }
  }

  steps
}

// Clips are deleted in no particular order, and each new one goes to any free slot. The writes are
// the same with trims and without.
fn clips_trace(capacity: Count, does_trim: Bool) -> List<Step> {
  slots = capacity / clip_pages
  var rng = random.new(1), steps = filling(capacity)
  var stored = List.filled_by(slots, slot => slot * clip_pages), free = List<Int>()
  for _ in 0..passes * slots {
    while stored.size >= slots * percent_full / 100 {
      deleted = stored.swap_remove(rng.below(stored.size))
      if does_trim { steps.push(:trim_clip(u32(deleted))) }
      free.push(deleted)
    }

    first = free.swap_remove(rng.below(free.size))
    for address in first..first + clip_pages { steps.push(:write(u32(address))) }
    stored.push(first)
  }

  steps
}

// Returns the copies and the time for each host write. The time includes any trims.
fn measure(options: Options, steps: [Step]) -> List<Text> {
  var drive = Drive.new(options)
  start = Clock.monotonic()
  for step in steps {
    match step {
      :write(address) => drive.write(address, [])
      :trim_clip(first) => _ = drive.trim(first, clip_pages)
    }
  }

  seconds = (Clock.monotonic() - start).float_seconds()
  writes = F64(drive.counts().host_writes)
  [(F64(drive.counts().copies) / writes).to_fixed(2), "{(1e9 * seconds / writes).to_fixed(0)} ns"]
}

fn row_for(name: Str, options: Options, steps: [Step]) -> List<Text> {
  var row: List<Text> = [name]
  for groups in [1, 6] { row.append(measure(Options { ..options, groups }, steps)) }
  row
}

fn main() -> u8 {
  argument = if Env.args() is [text, ..] { text.to_int() } else { 4096 }
  blocks = argument else return usage()
  if not 96 <= blocks < 1 << 26 { return usage() }

  // An eighth of the flash is spare.
  options = Options { blocks, capacity: blocks * 56, page_size: 0 }
  var rows: List<List<Text>> = [
    ["per write", "copies, 1 group", "time", "copies, 6 groups", "time"],
  ]
  for pattern in Pattern.all {
    rows.push(row_for(pattern.name, options, trace_of(pattern, options.capacity)))
  }

  for (name, does_trim) in [("deleted_clips", false), ("trimmed_clips", true)] {
    rows.push(row_for(name, options, clips_trace(options.capacity, does_trim)))
  }

  Console.print(unicode.format_table(rows, [:left, :right, :right, :right, :right]).trim_end())
  0
}

fn usage() -> u8 {
  Log.line("usage: bench [BLOCKS], with at least 96 blocks and fewer than 2^26")
  2
}
