// The type of the numbers that give a drive its shape.

pub const max_count = 0xffff_ffff

// How many there are of something that a drive has at least one of, such as pages, blocks, groups
// or ranges. It fits in 32 bits.
pub type Count = Int where 1 <= it <= max_count
