// The writes of an autonomous mine truck. The drive isn't told which kind each one is.

import random

// The drive's addresses are laid out in this order.
table Source  | percent_of_space: Int | percent_of_writes: Int | is_sequential: Bool {
  lidar_loop  | 1                     | 45                     | true
  camera_loop | 4                     | 25                     | true
  routes      | 15                    | 27                     | false
  records     | 80                    | 3                      | true
}

type Region { source: Source, start: Int, size: Int, position: Int = 0 }

pub type Truck { regions: List<Region>, rng: random.Rng }

pub fn Truck.new(capacity: Int, seed: Int) -> Truck {
  require capacity >= 100

  var regions = List<Region>(), start = 0
  for source in Source.all {
    size = capacity * source.percent_of_space / 100
    regions.push(Region { source, start, size })
    start += size
  }

  Truck { regions, rng: random.new(seed) }
}

pub fn Truck.next_address(edit self) -> Int {
  var roll = @rng.below(100)
  for edit region in @regions {
    roll -= region.source.percent_of_writes
    if roll < 0 { return region.next_address(edit @rng) }
  }

  panic("the shares of writes add up to 100")
}

fn Region.next_address(edit self, edit rng: random.Rng) -> Int {
  @position = if @source.is_sequential { (@position + 1) % @size } else { rng.below(@size) }
  @start + @position
}
