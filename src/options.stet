// The shape of a drive, and the shapes that can't work.

import ./count { Count }
import ./flash { max_pages }

pub data Options {
  // The number of erase blocks on the flash.
  blocks: Count,
  // The number of addresses that the host can use, starting at 0. Each holds one page.
  capacity: Count,
  pages_per_block: Count = 64,
  // In bytes. With 0, the drive stores no data and only counts, which suits a long trace.
  page_size: Size = 4096,
  // The number of lifetime groups, each with an open block. With 1, it's a single-stream drive.
  groups: Count = 6,
  // The most address ranges that the predictor tells apart. Each takes two bytes.
  ranges: Count = 1024,
}

pub type OptionsError = flash_too_large | capacity_above(Size)

OptionsError is Shown {
  fn text(self) -> Text {
    match self {
      :flash_too_large => "the flash must have fewer than 2^32 pages, and at most 2^56 bytes"
      :capacity_above(limit) => "capacity is limited to {limit}, as each group needs 2 spare blocks"
    }
  }
}

// The largest capacity that can always be written to. For each group, it leaves one block's worth
// of pages for cleaning to copy into, and one open block, whose dead pages can't be reclaimed yet.
pub fn Options.max_capacity(self) -> Size fails OptionsError {
  pages = i128(@blocks) * @pages_per_block
  if pages > max_pages or pages * @page_size > 1 << 56 { fail :flash_too_large }
  max(@blocks - 2 * @groups, 0) * @pages_per_block
}

// Whether the flash can be addressed, and has two spare blocks for each group.
pub spec fn Options.is_workable(self) -> Bool {
  pages = @blocks * @pages_per_block
  pages <= max_pages
    and pages * @page_size <= 1 << 56
    and @capacity + 2 * @groups * @pages_per_block <= pages
}

internal fn Options.validate(self) fails OptionsError {
  limit = @max_capacity()
  if @capacity > limit { fail :capacity_above(limit) }
}
