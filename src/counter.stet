// Counting is the only thing that can make a write panic. Claims name `count_one` to allow that.

// At a million a second, a count takes over 2,000 years to reach its limit.
pub fn count_one(edit count: Size) {
  claim count == old count + 1

  count = Size.of(count + 1) else panic("a count is at most 2^56")
}
