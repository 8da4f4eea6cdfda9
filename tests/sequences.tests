import flashstreams { Drive, Tag, lasting }
import ./helpers { drive_after, small, tag_of, write_each }

// Addresses 2 and 3 have begun a sequence, with a prediction of 2. No other range has an estimate.
fn drive_in_sequence() -> Drive { drive_after(small, [2, 12, 2, 14, 2, 3]) }

test "a sequence carries its prediction into another range, for one block" {
  var drive = drive_in_sequence()
  expect drive.predicted_life(4) == 2 and drive.predicted_life(5) == lasting

  for address in 4..=7 { drive.write(address, []) }
  for address in 2..=7 {
    tag = tag_of(drive, address)
    (life, group) = if address <= 5 { (2, 0) } else { (lasting, 1) }
    expect tag.predicted_life == life and tag.group == group and not tag.is_life_given
  }
}

test "a trim or a refused write doesn't end a sequence" {
  var drive = drive_in_sequence()
  expect drive.trim(3, 1) == 1
  expect drive.write_with_life(9, [], 0) fails :impossible_life(0)
  drive.write(4, [])
  expect tag_of(drive, 4).predicted_life == 2
}

test "a write that gives a life keeps it, and ends the sequence" {
  var drive = drive_in_sequence()
  drive.write_with_life(4, [], 50)
  expect drive.predicted_life(4) == lasting
  drive.write(5, [])
  expect tag_of(drive, 4).predicted_life == 50 and tag_of(drive, 5).predicted_life == lasting
}

test "a write elsewhere ends a sequence" {
  var drive = drive_in_sequence()
  write_each(edit drive, [9, 4])
  expect tag_of(drive, 4).predicted_life == lasting
}

test "a sequence doesn't wrap round" {
  drive = drive_after(small, [14, 14, 14, 15, 0])
  expect tag_of(drive, 15).predicted_life == 1 and tag_of(drive, 0).predicted_life == lasting
}

test "a sequence doesn't run downward" {
  drive = drive_after(small, [4, 4, 4, 3])
  expect tag_of(drive, 4).predicted_life == 1 and tag_of(drive, 3).predicted_life == lasting
}

test "a page counts toward the boundaries with its sequence's prediction" {
  // Two pages are `lasting`, and four take a life of 1. By their ranges, it would be five and one.
  var drive = drive_after(small, [0, 0, 3, 4, 5, 6])

  // These share a group with whichever side has fewer pages.
  for _ in 0..58 { drive.write_with_life(15, [], 100) }
  expect drive.boundaries() == [2]
}

test "if the boundaries move during a sequence, its later pages go to the group selected now" {
  drive = drive_after(small, List.filled(57, 8) + [2, 12, 2, 14, 2, 3, 4, 5])
  expect drive.boundaries() == [2]
  expect tag_of(drive, 4) is Tag { written_at: 63, predicted_life: 2, group: 0, .. }
  expect tag_of(drive, 5) is Tag { written_at: 64, predicted_life: 2, group: 1, .. }
}
