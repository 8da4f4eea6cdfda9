// What a drive has done.

pub data Counts {
  host_writes: Size,
  // Live pages that cleaning moved out of a block before erasing it.
  copies: Size,
  // Pages programmed, as counted by the flash itself.
  flash_writes: Size,
  erases: Size,
}
