// When the boundaries between the groups move.

import ./count { Count }

// The boundaries move 16 times for each capacity's worth of writes, so that a burst that's small
// beside the drive doesn't upset them. A tiny drive still waits for enough writes to go by.
const adaptations_per_fill = 16
const min_adaptation_period = 64

// Whether the boundaries move after the write that brings the host's total to `host_writes`.
pub fn is_time_to_adapt(host_writes: Size, capacity: Count) -> Bool {
  period = max(capacity / adaptations_per_fill, min_adaptation_period)
  host_writes % period == 0
}
