// Ordinary writes to consecutive addresses, one after another. Their pages are likely to be
// replaced together, so they share one prediction, whatever their own ranges have learned.

import ./count { Count }
import ./life { Life }

pub type Sequence {
  pub readonly last_address: u32,
  pub readonly pages: Count,
  // The prediction that the first page was written with.
  pub readonly life: Life,
}

pub fn Sequence.new(address: u32, life: Life) -> Sequence {
  Sequence { last_address: address, pages: 1, life }
}

// The sequence after an ordinary write to `address`, or none if that wouldn't continue it.
pub fn Sequence.continued(self, address: u32, pages_per_block: Count) -> Sequence? {
  if address != Int(@last_address) + 1 or @pages >= pages_per_block { return none }
  Sequence { ..self, last_address: address, pages: @pages + 1 }
}
