import flashstreams { Drive, Options, lasting }
import random
import ./helpers { drive_after, filled_drive, four_groups, large_comparison, tag_of, write_each }

// Low addresses are the busiest.
fn skewed_address(edit rng: random.Rng) -> Int {
  limit = rng.between(1, four_groups.capacity)
  rng.below(limit)
}

test "an address that's off the drive has no prediction or tag" {
  drive = Drive.new(four_groups)
  expect drive.predicted_life(32) fails :no_such_address(32)
  expect drive.tag(-1) fails :no_such_address(-1)
  expect drive.tag(0) is none
}

test "a write is placed by the prediction that stood before it arrived" (seed: u32) {
  var drive = filled_drive(four_groups), rng = random.new(seed)
  for _ in 0..300 {
    address = skewed_address(edit rng)
    life = drive.predicted_life(address)
    group = drive.boundaries().count(boundary => boundary <= life)
    before = drive.counts()
    drive.write(address, [])

    tag = tag_of(drive, address)
    expect tag.predicted_life == life and tag.written_at == before.host_writes

    // The same call may move the boundaries, and then clean the block that this page filled.
    did_copy = drive.counts().copies > before.copies
    expect tag.group == group or (did_copy and tag.group == drive.group_for(life))
  }
}

test "a lasting record among sensor pages climbs to the longest-lived group" {
  var drive = filled_drive(four_groups), rng = random.new(1)
  for _ in 0..300 { drive.write(rng.between(1, 7), []) }
  drive.write(0, [])
  var visited: List<Int> = [tag_of(drive, 0).group]
  for _ in 0..2000 {
    drive.write(max(skewed_address(edit rng), 1), [])
    visited.push_unique(tag_of(drive, 0).group)
    for address in 0..four_groups.capacity { expect drive.tag(address) is not none }
  }

  expect visited.size > 1 and visited.is_sorted() and visited.last() == 3
}

test "the predictor's memory is the same on a larger drive, and after writes" {
  (blocks, capacity) = each((1100, 1024), (1100, 65_536), (17_000, 1_048_576))
  var drive = Drive.new(Options { blocks, capacity, page_size: 0 })
  for step in 0..500 { drive.write(step % 100, []) }
  expect drive.predictor_bytes() == 3056
}

test "unlike lives share a group until the boundaries next move" {
  var comparison = large_comparison()
  for tick in 0..448 {
    for address in [0, 1000 + tick % 100] {
      expect comparison.drive.boundaries() == [lasting; 5]
      comparison.write(address, [])
    }
  }

  expect comparison.drive.boundaries() == [3, 256, lasting, lasting, lasting]
}

test "the wait for the boundaries to move is rounded down, and a trim doesn't count toward it" {
  options = Options { blocks: 256, capacity: 1050, page_size: 0, groups: 2 }
  var drive = drive_after(options, List.filled(30, 0))
  expect drive.trim(0, 1) == 1
  write_each(edit drive, List.filled(34, 0))
  expect drive.boundaries() == [lasting]

  drive.write(0, [])
  expect drive.boundaries() == [2]
}
