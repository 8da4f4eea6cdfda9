import flashstreams { Counts, Drive, Options, Tag, lasting }
import ./helpers { expect_unchanged, filled_drive, small, small_with_data, tag_of, write_each }

test "a page takes the life that it's given, and the group that this selects" {
  var drive = Drive.new(small_with_data)
  drive.write_with_life(0, [0], 1001)
  drive.write_with_life(1, [1], lasting)
  drive.write(2, [2])
  drive.write_with_life(3, [3], 1)

  for address, (life, group) in [(1001, 0), (lasting, 1), (lasting, 1), (1, 0)] {
    tag = tag_of(drive, address)
    expect tag.predicted_life == life and tag.group == group and tag.written_at == address
    expect drive.read(address) == [u8(address)]
  }

  for address in 0..16 { expect drive.predicted_life(address) == lasting }
  expect drive.counts() == Counts { host_writes: 4, copies: 0, flash_writes: 4, erases: 0 }
}

test "a write with a life is refused for its first fault, and changes nothing" {
  (written, contents, life, message) = each(
    (16, "no", 0, "address 16 isn't on the drive"),
    (-1, "n", 1, "address -1 isn't on the drive"),
    (5, "no", 0, "a write has to be one whole page, and this one has 2 bytes"),
    (5, "n", 0, "a page can't have a life of 0"),
    (5, "n", -3, "a page can't have a life of -3"),
    (5, "n", lasting + 1, "a page can't have a life of 1152921504606846977"),
    (5, "n", Int.min_value(), "a page can't have a life of -9223372036854775808"),
  )

  before = filled_drive(small_with_data)
  var drive = copy before, refusal = ""
  drive.write_with_life(written, contents, life) catch e { refusal = "{e}" }
  expect refusal == message
  expect_unchanged(drive, before)
}

test "the lives that are given count toward the boundaries" {
  var drive = Drive.new(small_with_data), ordinary = Drive.new(small_with_data)
  for step in 0..64 {
    drive.write_with_life(step % 16, "x", if step % 2 == 0 { 100 } else { 1000 })
    ordinary.write(step % 16, "x")
  }

  expect drive.boundaries() == [128] and ordinary.boundaries() == [24]
  for address in 0..16 { expect drive.predicted_life(address) == 16 }

  drive.write_with_life(0, "x", 127)
  drive.write_with_life(1, "x", 128)
  expect tag_of(drive, 0).group == 0 and tag_of(drive, 1).group == 1
}

test "cleaning replaces a given life that would hold an overdue page back" {
  var drive = Drive.new(Options { ..small, blocks: 6, capacity: 8 })
  for address in 0..8 { drive.write_with_life(address, [], 5) }
  write_each(edit drive, [0, 1, 4, 5, 0, 4, 0])
  expect drive.counts().copies == 0

  drive.write(4, [])
  expect drive.counts() is Counts { host_writes: 16, copies: 2, erases: 1, .. }
  for address in [2, 3] {
    tag = tag_of(drive, address)
    expect tag.group == 1 and tag.predicted_life == lasting and not tag.is_life_given
  }

  expect tag_of(drive, 6) is Tag { group: 0, predicted_life: 5, is_life_given: true, .. }
}

test "a tag prints that its life was given, and says nothing of that otherwise" {
  var drive = Drive.new(small_with_data)
  drive.write(0, "x")
  drive.write_with_life(0, "x", 9)
  drive.write(1, "x")
  expect "{tag_of(drive, 0)}"
    == `Tag { address: 0, group: 0, written_at: 1, predicted_life: 9, is_life_given: true }`
  expect "{tag_of(drive, 1)}" == `Tag { address: 1, group: 0, written_at: 2, predicted_life: 1 }`
}
