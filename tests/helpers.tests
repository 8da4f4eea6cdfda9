// The drives and checks that the tests share.

import flashstreams { Comparison, Count, Drive, Options, Tag }

// Its ranges are 0 to 3, 4 to 7, 8 to 11 and 12 to 15.
pub const small = Options {
  blocks: 20,
  capacity: 16,
  pages_per_block: 4,
  page_size: 0,
  groups: 2,
  ranges: 4,
}

pub const small_with_data = Options { ..small, page_size: 1 }

// Its ranges have 8 addresses each, and it has no more spare room than it must have.
pub const four_groups = Options { ..small, blocks: 16, capacity: 32, groups: 4 }

pub const large_capacity = 14_336

// It has 256 blocks of 64 pages, and 6 groups. README.md gives figures for it.
pub fn large_comparison(capacity: Count = large_capacity) -> Comparison {
  Comparison.new(Options { blocks: 256, capacity, page_size: 0 })
}

// Makes an ordinary write to each address. Any data that its page has is the address's own number.
pub fn write_each(edit drive: Drive, addresses: [Int]) {
  for address in addresses {
    drive.write(address, List.filled(drive.options.page_size, u8(address)))
  }
}

// A new drive, after an ordinary write to each of these addresses.
pub fn drive_after(options: Options, addresses: [Int]) -> Drive {
  var drive = Drive.new(options)
  write_each(edit drive, addresses)
  drive
}

// A new drive, after an ordinary write to every address, in rising order.
pub fn filled_drive(options: Options) -> Drive {
  drive_after(options, List.filled_by(options.capacity, address => address))
}

pub fn tag_of(drive: Drive, address: Int) -> Tag { drive.tag(address) else panic("it was written") }

// Checks that a refused call has left a drive as it was.
pub fn expect_unchanged(drive: Drive, before: Drive) {
  expect drive.counts() == before.counts() and drive.addresses_used() == before.addresses_used()
  for address in 0..drive.options.capacity {
    expect drive.read(address) == before.read(address) and drive.tag(address) == before.tag(address)
    expect drive.predicted_life(address) == before.predicted_life(address)
  }
}
