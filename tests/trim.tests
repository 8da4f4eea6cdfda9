import flashstreams { Counts, Drive, Options }
import ./helpers { drive_after, expect_unchanged, filled_drive, small_with_data }

test "a trim discards the data in its run, and skips the addresses that hold none" {
  var drive = drive_after(small_with_data, [0, 1, 2, 3, 4, 5])
  expect drive.trim(2, 6) == 4
  for address in 2..8 {
    expect drive.read(address) is none and drive.tag(address) is none
  }

  expect drive.read(0) == [0] and drive.read(1) == [1]

  counts = Counts { host_writes: 6, copies: 0, flash_writes: 6, erases: 0, discarded: 4 }
  expect drive.counts() == counts and drive.addresses_used() == 2

  expect drive.trim(2, 6) == 0
  expect drive.trim(1, 0) == 0
  expect drive.counts() == counts and drive.read(1) == [1]

  drive.write(3, "x")
  expect drive.read(3) == "x".bytes
  expect drive.addresses_used() == 3 and drive.counts().discarded == 4
}

test "a trim is refused for its first fault, and changes nothing" {
  (first, count, message) = each(
    (14, 3, "address 16 isn't on the drive"),
    (1, Int.max_value(), "address 16 isn't on the drive"),
    (16, 0, "address 16 isn't on the drive"),
    (20, 1, "address 20 isn't on the drive"),
    (-1, -3, "address -1 isn't on the drive"),
    (5, -3, "a trim can't cover -3 pages"),
    (5, Int.min_value(), "a trim can't cover -9223372036854775808 pages"),
  )

  before = filled_drive(small_with_data)
  var drive = copy before, refusal = ""
  _ = drive.trim(first, count) catch e { refusal = "{e}" }
  expect refusal == message
  expect_unchanged(drive, before)
  expect drive.addresses_used() == 16

  expect drive.trim(14, 2) == 2
}

test "a full drive that's trimmed and filled over and over never copies" {
  var drive = Drive.new(Options { ..small_with_data, capacity: 64 })
  expect drive.options.max_capacity() == 64
  for _ in 0..1000 {
    for address in 0..64 { drive.write(address, "x") }
    boundaries = copy drive.boundaries()
    expect drive.trim(0, 64) == 64
    expect drive.boundaries() == boundaries
  }

  expect drive.counts() is Counts { host_writes: 64_000, copies: 0, discarded: 64_000, .. }
  expect drive.addresses_used() == 0
}
