// Learns how long the pages in each address range survive, in two bytes for each range.
//
// An estimate is a moving average on the logarithmic scale. So one page that lived a million times
// longer than its neighbors nudges their estimate, where it would swamp a plain average.

import ./count { Count }
import ./life { Level, Life, lasting, lasting_level, level_of, life_at }

// Each life that's seen moves its range's estimate an eighth of the way toward it, or one level if
// that would round down to none.
const smoothing = 8

type Estimate = u16 where it <= lasting_level

pub type Predictor { range_size: Count, estimates: List<Estimate> }

// Splits the addresses into at most `ranges` equal ranges. Each is expected to last until one of
// its pages is overwritten or trimmed.
pub fn Predictor.new(capacity: Count, ranges: Count) -> Predictor {
  claim result.covers(capacity)
  claim result.bytes() <= 2 * ranges

  range_size = capacity.ceil_div(ranges)
  Predictor { range_size, estimates: List.filled(capacity.ceil_div(range_size), lasting_level) }
}

pub fn Predictor.predict(self, address: Size) -> Life {
  proved require @covers(address + 1)

  claim never panics

  life_at(@estimates[address / @range_size])
}

// Learns from a page that has just been overwritten or trimmed.
pub fn Predictor.learn(edit self, address: Size, lived: Life) {
  proved require @covers(address + 1)

  claim never panics
  claim @bytes() == (old self).bytes()
  claim never allocates
  claim approaches((old self).estimate_at(address), @estimate_at(address), level_of(lived))

  edit estimate = @estimates[address / @range_size]
  estimate = u16(blend(estimate, level_of(lived)))
}

// Whether an estimate has come nearer to `seen` without passing it, or was there and has stayed.
spec fn approaches(before: Int, after: Int, seen: Int) -> Bool {
  before < after <= seen or seen <= after < before or (before == seen and after == seen)
}

spec fn Predictor.estimate_at(self, address: Size) -> Level {
  require @covers(address + 1)

  @estimates[address / @range_size]
}

// Whether each address below `capacity` has a range.
pub spec fn Predictor.covers(self, capacity: Int) -> Bool {
  capacity <= @estimates.size * @range_size
}

// Whether every range has the estimate that it had before, apart from the one that holds `address`.
spec fn Predictor.differs_only_at(self, before: Predictor, address: Int) -> Bool {
  @range_size == before.range_size
    and @estimates.size == before.estimates.size
    and every range, estimate in @estimates {
      range == address / @range_size or estimate == before.estimates[range]
    }
}

// Whether the estimates are exactly those of `before`, once it has learned one life.
pub spec fn Predictor.has_learned(self, before: Predictor, address: Int, lived: Life) -> Bool {
  range = address / @range_size
  @differs_only_at(before, address)
    and before.estimates.get(range) is some(estimate)
    and @estimates[range] == blend(estimate, level_of(lived))
}

pub spec fn Predictor.is_same_range(self, address: Int, other: Int) -> Bool {
  address / @range_size == other / @range_size
}

pub fn Predictor.bytes(self) -> Int { 2 * @estimates.size }

fn blend(estimate: Level, seen: Level) -> Level {
  // `lasting` was a guess and not evidence, so the first life that's seen replaces it.
  if estimate == lasting_level { return seen }

  gap = seen - estimate
  step = if gap.abs() < smoothing { gap.sign() } else { gap / smoothing }
  estimate + step
}
