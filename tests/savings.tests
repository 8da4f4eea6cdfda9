// Checks that grouping does its job, and costs little where it can't help.

import flashstreams { AccessError, Comparison, Options, Report, lasting }
import random
import /demo/truck { Truck }
import ./helpers { large_comparison }

const options = Options {
  blocks: 400,
  capacity: 5400,
  pages_per_block: 16,
  page_size: 0,
  ranges: 256,
}

fn filled() -> Comparison {
  var comparison = Comparison.new(options)
  for address in 0..options.capacity { comparison.write(address, []) }
  comparison
}

// The grouped drive's copies between two reports, as a percentage of the single-stream drive's.
fn percent_copied(before: Report, after: Report) -> Int {
  grouped = after.grouped.copies - before.grouped.copies
  100 * grouped / (after.single_stream.copies - before.single_stream.copies)
}

test "the truck's copying falls by three quarters, even after its data moves" {
  var comparison = filled(), truck = Truck.new(options.capacity, 1)

  // With the second offset, the sensor loops land on what were lasting records, and the reverse.
  for offset in [0, options.capacity / 2] {
    before = comparison.report()
    for _ in 0..60_000 {
      comparison.write((truck.next_address() + offset) % options.capacity, [])
    }

    expect percent_copied(before, comparison.report()) < 25

    // The lidar loop has 54 pages and 45% of the writes, so its pages live for about 120.
    drive = comparison.drive
    (lidar, route) = (drive.predicted_life(offset + 25), drive.predicted_life(offset + 600))
    expect 108 <= lidar <= 132
    expect drive.group_for(lidar) < drive.group_for(route)
  }
}

test "writes with no pattern cost only a little more" {
  var comparison = filled(), rng = random.new(1)
  before = comparison.report()
  for _ in 0..30_000 { comparison.write(rng.below(options.capacity), []) }
  expect percent_copied(before, comparison.report()) < 120
}

test "a page that's rewritten in bursts is kept apart from the records between the bursts" {
  var comparison = filled()
  for record in 0..15_000 {
    for _ in 0..4 { comparison.write(0, []) }
    comparison.write(100 + record % 5300, [])
  }

  drive = comparison.drive
  expect drive.predicted_life(0) == 1
  expect drive.group_for(1) < drive.group_for(drive.predicted_life(3000))

  // The records die in the order that they were written, so on their own they need no copying.
  report = comparison.report()
  expect report.grouped.copies < report.single_stream.copies / 100
}

test "a sensor loop with few of the writes is kept apart from a ring of records" {
  // The drive is too full for a single stream to leave the sensor's dead pages where they are.
  var comparison = Comparison.new(Options { ..options, capacity: 6000 })
  for tick in 0..10_000 {
    comparison.write(tick % 50, [])
    for step in 0..6 { comparison.write(100 + (6 * tick + step) % 5900, []) }
  }

  drive = comparison.drive
  expect drive.group_for(drive.predicted_life(0)) < drive.group_for(drive.predicted_life(3000))

  report = comparison.report()
  expect report.grouped.copies < report.single_stream.copies / 100
}

test "a host that trims and never overwrites has its two loops kept apart" {
  set_time_limit(120s)
  var comparison = large_comparison()
  for tick in 0..200_000 {
    for address in [tick % 2048, 2048 + tick % 12_288] {
      if address % 32 == 0 { _ = comparison.trim(address, 32) }
      comparison.write(address, [])
    }
  }

  report = comparison.report()
  expect report.single_stream.copies == 609_010 and report.grouped.copies == 928
  expect comparison.drive.addresses_used() == 14_336
  expect "{report}".ends_with("(99.8%).\nTrims discarded 385,664 pages.")
}

// A database whose index pages share their address ranges with its records.
fn run_database(write: fn(Int, Int) fails AccessError) {
  for address in 0..14_336 { write(address, lasting) }
  for tick in 0..200_000 {
    write(8 * (tick % 1792), 4000)
    write(2 * (tick % 7168) + 1, 20_000)
  }
}

test "a database that gives lives has its index kept apart from its records" {
  set_time_limit(120s)
  (gives_lives, copies) = each((true, 5176), (false, 256_188))
  var comparison = large_comparison()
  run_database((address, life) => {
    if gives_lives {
      comparison.write_with_life(address, [], life)
    } else {
      comparison.write(address, [])
    }
  })

  report = comparison.report()
  expect report.grouped.host_writes == 414_336
  expect report.single_stream.copies == 764_334 and report.grouped.copies == copies
}
