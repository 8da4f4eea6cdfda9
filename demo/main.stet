// Runs a mine truck's writes through a 128 MiB drive, and prints what grouping saved.

import flashstreams { Comparison, Drive, Life, Options, lasting }
import ./truck { Truck }

const options = Options { blocks: 512, capacity: 28_000 }

fn describe(life: Life) -> Text {
  if life == lasting { "lasting" } else { life.with_commas() }
}

fn print_predictions(drive: Drive) {
  Console.print("Group boundaries, in writes: {drive.boundaries().map(describe).join(" | ")}")
  for (name, address) in [("lidar", 100), ("camera", 1000), ("route", 3000), ("record", 27_000)] {
    life = drive.predicted_life(address)
    Console.print("A {name} page: life {describe(life)}, group {drive.group_for(life)}")
  }
}

fn main() {
  var comparison = Comparison.new(options), truck = Truck.new(options.capacity, 1)
  page = List.filled(options.page_size, u8(0xa5))

  // The truck has been at work for a while, so its drive starts out full.
  for address in 0..options.capacity { comparison.write(address, page) }
  for _ in 0..500_000 { comparison.write(truck.next_address(), page) }

  Console.print("{comparison.report()}\n")
  print_predictions(comparison.drive)
}
