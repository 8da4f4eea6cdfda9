import flashstreams { Comparison, Drive, Options, Report }
import random

const small = Options { blocks: 16, capacity: 40, pages_per_block: 4, page_size: 1, groups: 3 }

test "the report agrees with two drives that are run separately" (seed: u32) {
  var comparison = Comparison.new(small), rng = random.new(seed)
  var grouped = Drive.new(small), single_stream = Drive.new(Options { ..small, groups: 1 })
  for step in 0..250 {
    address = rng.below(40)
    comparison.write(address, [u8(step)])
    grouped.write(address, [u8(step)])
    single_stream.write(address, [u8(step)])
    expect comparison.drive.read(address) == grouped.read(address)
  }

  expected = Report { grouped: grouped.counts(), single_stream: single_stream.counts() }
  expect comparison.report() == expected
}

test "a refused write reaches neither drive" {
  var comparison = Comparison.new(small)
  expect comparison.write(0, []) fails :wrong_page_size(0)
  expect comparison.write(40, "x") fails :no_such_address(40)
  expect "{comparison.report()}" == """
                   host writes  copies  flash writes  erases  amplification
    single stream            0       0             0       0              -
    by lifetime              0       0             0       0              -
    Grouping made no difference to copying.
    """
}
