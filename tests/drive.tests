import flashstreams { Counts, Drive, Options }
import random

const tiny = Options { blocks: 4, capacity: 4, pages_per_block: 2, page_size: 2, groups: 1 }

test "a page reads back, and one that was never written is absent" {
  var drive = Drive.new(tiny)
  drive.write(3, "hi")
  expect drive.read(3) == "hi".bytes and drive.read(0) is none
}

test "a bad address or size is refused, and changes nothing" {
  var drive = Drive.new(tiny)
  drive.write(0, "hi")
  address = each(-1, 4, 1 << 32, Int.min_value())
  expect drive.write(address, "no") fails :no_such_address(_)
  expect drive.read(address) fails :no_such_address(_)
  expect drive.write(0, each("", "n", "no!")) fails :wrong_page_size(_)
  expect drive.read(0) == "hi".bytes
  expect drive.counts() == Counts { host_writes: 1, copies: 0, flash_writes: 1, erases: 0 }
}

test "a drive that couldn't be cleaned, or couldn't be addressed, is refused" {
  expect Drive.new(Options { ..tiny, capacity: 5 }) fails :capacity_above(4)
  expect Drive.new(Options { ..tiny, blocks: 1 }) fails :capacity_above(0)
  expect Drive.new(Options { ..tiny, blocks: 1 << 31 }) fails :flash_too_large
  expect Drive.new(Options { ..tiny, page_size: 1 << 56 }) fails :flash_too_large
}

test "a drive that's refused says why" {
  (blocks, pages_per_block, message) = each(
    (4, 4, "capacity is limited to 8, as each group needs 2 spare blocks"),
    (1 << 31, 2, "the flash must have fewer than 2^32 pages, and at most 2^56 bytes"),
  )

  options = Options { blocks, capacity: 9, pages_per_block, page_size: 0, groups: 1 }
  var refusal = ""
  _ = Drive.new(options) catch e { refusal = "{e}" }
  expect refusal == message
}

test "cleaning copies only the pages that are live" {
  var drive = Drive.new(tiny)
  for address in [0, 1, 2, 3, 0, 2] { drive.write(address, "hi") }
  expect drive.counts() == Counts { host_writes: 6, copies: 1, flash_writes: 7, erases: 1 }
}

type Few = Int where 1 <= it <= 6

// A drive with no more spare room than it must have.
data Shape { data_blocks: Few, pages_per_block: Few, groups: Few, ranges: Few }

fn Shape.options(self) -> Options {
  Options {
    blocks: @data_blocks + 2 * @groups,
    capacity: @data_blocks * @pages_per_block,
    pages_per_block: @pages_per_block,
    page_size: 2,
    groups: @groups,
    ranges: @ranges,
  }
}

test "a full drive accepts every write, and reads like a plain list" (shape: Shape, seed: u32) {
  (trim_chance, life_chance) = each((0.0, 0.0), (0.05, 0.0), (0.5, 0.0), (0.05, 0.5))
  options = shape.options()
  var drive = Drive.new(options), rng = random.new(seed)
  var plain: List<u16?> = List.filled(options.capacity, none)
  var first_busy = 0, busy_count = 1, discarded = 0
  for step in 0..600 {
    // The busy addresses keep changing, so the past is a poor guide.
    if rng.chance(0.03) {
      (first_busy, busy_count) = (rng.below(options.capacity), rng.between(1, options.capacity))
    }

    address = (first_busy + rng.below(busy_count)) % options.capacity
    before = drive.counts()
    if rng.chance(life_chance) {
      drive.write_with_life(address, u16(step).le_bytes(), 1 << rng.below(rng.between(1, 61)))
    } else {
      drive.write(address, u16(step).le_bytes())
    }

    plain[address] = u16(step)

    if rng.chance(trim_chance) {
      first = rng.below(options.capacity)
      end = rng.between(first, options.capacity)
      held = plain[first..end].count(value => value is not none)
      expect drive.trim(first, end - first) == held
      plain[first..end].fill(none)
      discarded += held
    }

    counts = drive.counts()
    expect counts.host_writes == step + 1 and counts.flash_writes == step + 1 + counts.copies
    expect counts.copies - before.copies < options.pages_per_block
    expect counts.discarded == discarded
    expect drive.addresses_used() == plain.count(value => value is not none)
    for other, value in plain {
      expect drive.read(other).map(page => page.load_le16(0)) == value
    }
  }
}
