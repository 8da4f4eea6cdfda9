// What a range learns from overwrites, from pages that were given a life, and from trims.
// src/predictor.tests checks the size of each step, and src/drive.tests checks drawn writes and
// trims against a plain record of when each page was written.

import flashstreams { Drive, Tag, lasting }
import ./helpers { drive_after, four_groups, small, small_with_data, tag_of, write_each }

test "a loop's life is its length" {
  var drive = Drive.new(four_groups)
  for step in 0..200 { drive.write(step % 7, []) }
  expect drive.predicted_life(0) == 7 and drive.predicted_life(8) == lasting
}

test "a range is predicted its steady life exactly" {
  set_time_limit(120s)
  (earlier, steady) = each((100, 1000), (1, 2), (1000, 100))
  var drive = Drive.new(small)
  drive.write(0, [])
  for life in List.filled(500, earlier) + List.filled(500, steady) {
    for _ in 1..life { drive.write(15, []) }
    drive.write(0, [])
  }

  expect drive.predicted_life(0) == steady
}

test "a life is for one page, and its range learns how long the page really lived" {
  var drive = Drive.new(small_with_data)
  drive.write_with_life(0, "x", 1000)
  drive.write(8, "x")
  drive.write(9, "x")
  drive.write_with_life(0, "x", 500)
  expect tag_of(drive, 0).predicted_life == 500
  for address in 0..4 { expect drive.predicted_life(address) == 3 }

  drive.write(0, "x")
  expect tag_of(drive, 0) is Tag { predicted_life: 3, is_life_given: false, .. }
}

test "a trim teaches its own range, and a skipped address or the next write teaches nothing" {
  var drive = drive_after(small_with_data, [0, 8, 9, 10, 11])
  expect drive.trim(0, 1) == 1
  for address in 0..16 {
    expect drive.predicted_life(address) == if address < 4 { 5 } else { lasting }
  }

  write_each(edit drive, [12, 13, 14])
  expect drive.trim(0, 4) == 0
  write_each(edit drive, [0])
  expect drive.tag(0) is some(Tag { written_at: 8, predicted_life: 5, .. })
  expect drive.predicted_life(0) == 5
}

test "a trim teaches in rising order of address" {
  var drive = drive_after(small_with_data, [0] + List.filled(62, 8) + [1])

  // It teaches a life of 64 and then a life of 1. The other order would give 1.
  expect drive.trim(0, 2) == 2
  expect drive.predicted_life(0) == 40
}

test "a page that's trimmed straight after it was written has a life of 1" {
  var drive = drive_after(small_with_data, [0, 1, 2, 3, 4, 5])
  expect drive.trim(5, 1) == 1
  expect drive.predicted_life(5) == 1
}
