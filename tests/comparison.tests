import flashstreams { Comparison, Counts, Drive, Options, Report }
import random
import ./helpers { tag_of }

const three_groups = Options {
  blocks: 16,
  capacity: 40,
  pages_per_block: 4,
  page_size: 1,
  groups: 3,
}

test "the report agrees with two drives that are run separately" (seed: u32) {
  trim_chance = each(0.0, 0.1)
  var comparison = Comparison.new(three_groups), rng = random.new(seed)
  var grouped = Drive.new(three_groups)
  var single_stream = Drive.new(Options { ..three_groups, groups: 1 })
  for step in 0..250 {
    address = rng.below(40)
    comparison.write(address, [u8(step)])
    grouped.write(address, [u8(step)])
    single_stream.write(address, [u8(step)])
    if rng.chance(trim_chance) {
      (first, count) = (rng.below(36), rng.below(6))
      discarded = comparison.trim(first, count)
      expect grouped.trim(first, count) == discarded
      expect single_stream.trim(first, count) == discarded
    }

    expect comparison.drive.read(address) == grouped.read(address)
  }

  expected = Report { grouped: grouped.counts(), single_stream: single_stream.counts() }
  expect comparison.report() == expected
}

test "a refused write reaches neither drive" {
  var comparison = Comparison.new(three_groups)
  expect comparison.write(0, []) fails :wrong_page_size(0)
  expect comparison.write(40, "x") fails :no_such_address(40)
  expect comparison.write_with_life(0, [], 1) fails :wrong_page_size(0)
  expect comparison.write_with_life(0, "x", 0) fails :impossible_life(0)
  expect "{comparison.report()}" == """
                   host writes  copies  flash writes  erases  amplification
    single stream            0       0             0       0              -
    by lifetime              0       0             0       0              -
    Grouping made no difference to copying.
    """
}

test "a refused trim reaches neither drive" {
  var comparison = Comparison.new(three_groups)
  comparison.write(39, "x")
  before = comparison.report()
  expect comparison.trim(39, 2) fails :no_such_address(40)
  expect comparison.trim(39, -1) fails :negative_count(-1)
  expect comparison.report() == before and comparison.drive.read(39) == "x".bytes
}

// Fills two blocks, trims, and then overwrites half of each block, which causes one cleaning.
fn cleaned_after_trim(first: Int, count: Int) -> Comparison {
  options = Options { blocks: 4, capacity: 8, pages_per_block: 4, page_size: 0, groups: 1 }
  var comparison = Comparison.new(options)
  for address in 0..8 { comparison.write(address, []) }
  expect comparison.trim(first, count) == count
  for address in [0, 1, 4, 5] {
    expect comparison.report().grouped.erases == 0 and comparison.report().single_stream.erases == 0
    comparison.write(address, [])
  }

  comparison
}

test "cleaning doesn't copy a discarded page, on either drive" {
  (first, discarded, copies, ending) = each(
    (0, 0, 2, ""),
    (2, 1, 1, "\nTrims discarded 1 page."),
    (0, 4, 0, "\nTrims discarded 4 pages."),
  )

  comparison = cleaned_after_trim(first, discarded)
  counts = Counts { host_writes: 12, copies, flash_writes: 12 + copies, erases: 1, discarded }
  expect comparison.report() == Report { grouped: counts, single_stream: counts }
  expect "{comparison.report()}".ends_with("\nGrouping made no difference to copying.{ending}")
  expect (comparison.drive.read(2) is none) == (discarded > 0)
}

test "a copied page keeps the life that it was given" {
  // The short lives have been outlived, but there's no longer-lived group to move to.
  first_life = each(100, 1)
  options = Options { blocks: 4, capacity: 8, pages_per_block: 4, page_size: 1, groups: 1 }
  var comparison = Comparison.new(options)
  for address in 0..8 {
    comparison.write_with_life(address, [u8(address)], first_life + address)
  }

  for address in [0, 1, 4, 5] { comparison.write(address, "x") }

  counts = Counts { host_writes: 12, copies: 2, flash_writes: 14, erases: 1 }
  expect comparison.report() == Report { grouped: counts, single_stream: counts }
  for address in [2, 3] {
    tag = tag_of(comparison.drive, address)
    expect tag.predicted_life == first_life + address and tag.written_at == address
    expect comparison.drive.read(address) == [u8(address)]
  }
}
