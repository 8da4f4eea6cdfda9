// What a range learns from overwrites, from pages that were given a life, and from trims.
// src/predictor.tests checks the size of each step, and src/drive.tests checks drawn writes and
// trims against a plain record of when each page was written.

import flashstreams { Drive, Options, Tag, lasting }
import ./helpers { drive_after, four_groups, small, small_with_data, tag_of, write_each }

test "a loop's life is its length" {
  var drive = Drive.new(four_groups)
  for step in 0..200 { drive.write(step % 7, []) }
  expect drive.predicted_life(0) == 7 and drive.predicted_life(8) == lasting
}

test "a range is predicted its steady life exactly" {
  set_time_limit(120s)
  (earlier, steady) = each((100, 1000), (1, 2), (1000, 100))
  var drive = Drive.new(small)
  drive.write(0, [])
  for life in List.filled(500, earlier) + List.filled(500, steady) {
    for _ in 1..life { drive.write(15, []) }
    drive.write(0, [])
  }

  expect drive.predicted_life(0) == steady
}

test "a life above 512 is rounded down to the estimates' scale" {
  (life, predicted) = each((512, 512), (513, 512), (1001, 1000))
  drive = drive_after(small, [0] + List.filled(life - 1, 15) + [0])
  expect drive.predicted_life(0) == predicted
}

test "an idle range keeps its estimate" {
  drive = drive_after(small, [0, 8, 0] + List.filled(100_000, 15))
  expect drive.predicted_life(0) == 2
}

test "ranges that don't divide the capacity are rounded up in size, so there may be fewer" {
  (ranges, last_range_start, bytes) = each((4, 9, 984), (6, 8, 986))
  drive = drive_after(Options { ..small, capacity: 10, ranges }, [9, 0, 9])
  for address in 0..10 {
    expect drive.predicted_life(address) == if address < last_range_start { lasting } else { 2 }
  }

  expect drive.predictor_bytes() == bytes
}

test "a life is for one page, and its range learns how long the page really lived" {
  var drive = Drive.new(small_with_data)
  drive.write_with_life(0, "x", 1000)
  drive.write(8, "x")
  drive.write(9, "x")
  drive.write_with_life(0, "x", 500)
  expect tag_of(drive, 0).predicted_life == 500
  for address in 0..4 { expect drive.predicted_life(address) == 3 }

  drive.write(0, "x")
  expect tag_of(drive, 0) is Tag { predicted_life: 3, is_life_given: false, .. }
}

test "a trim teaches how long a page really lived, and not the life that it was given" {
  var drive = Drive.new(small)
  drive.write_with_life(0, [], 1000)
  write_each(edit drive, [8, 10])
  expect drive.trim(0, 1) == 1
  for address in 0..4 { expect drive.predicted_life(address) == 3 }
}

test "a trim teaches its own range, and a skipped address or the next write teaches nothing" {
  var drive = drive_after(small_with_data, [0, 8, 9, 10, 11])
  expect drive.trim(0, 1) == 1
  for address in 0..16 {
    expect drive.predicted_life(address) == if address < 4 { 5 } else { lasting }
  }

  write_each(edit drive, [12, 13, 14])
  expect drive.trim(0, 4) == 0
  write_each(edit drive, [0])
  expect drive.tag(0) is some(Tag { written_at: 8, predicted_life: 5, .. })
  expect drive.predicted_life(0) == 5
}

test "a trim teaches in rising order of address" {
  var drive = drive_after(small_with_data, [0] + List.filled(62, 8) + [1])

  // It teaches a life of 64 and then a life of 1. The other order would give 1.
  expect drive.trim(0, 2) == 2
  expect drive.predicted_life(0) == 40
}

test "a page that's trimmed straight after it was written has a life of 1" {
  var drive = drive_after(small_with_data, [0, 1, 2, 3, 4, 5])
  expect drive.trim(5, 1) == 1
  expect drive.predicted_life(5) == 1
}
