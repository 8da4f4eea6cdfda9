// Simulated NAND flash. As on a real chip, a block's pages are programmed in order, and can't be
// programmed again until the whole block is erased. Breaking one of those rules is a panic.

import ./count { Count }
import ./counter { count_one }
import ./life { Life, Prediction }

// Page numbers are stored in 32 bits, with one value kept to mean "no page".
pub const max_pages = 0xffff_ffff

// What's written in a page's spare area, beside its data.
pub data Tag {
  address: u32,
  group: u32,
  // The number of host writes that came before this page's. A copy keeps the original's.
  written_at: Size,
  predicted_life: Life,
  // Whether that prediction is a life that the host gave.
  is_life_given: Bool = false,
}

internal fn Tag.prediction(self) -> Prediction {
  Prediction { life: @predicted_life, is_given: @is_life_given }
}

// Only a given life is pointed out, so a host that gives none never sees the field.
pub Tag is Shown {
  fn text(self) -> LogLine {
    place: LogLine = "address: {@address}, group: {@group}, written_at: {@written_at}"
    given: LogLine = if @is_life_given { ", is_life_given: true" } else { "" }
    "Tag \{ {place}, predicted_life: {@predicted_life}{given} }"
  }
}

// Pages are numbered across the whole chip, starting with those of block 0.
pub type Flash {
  pub readonly pages_per_block: Count,
  pub readonly page_size: Size,
  // An erased page has no tag.
  pub readonly tags: List<Tag?>,
  bytes: List<u8>,
  // The chip counts its own work, so a report doesn't have to take the drive's word for it.
  pub readonly writes: Size = 0,
  pub readonly erases: Size = 0,
}
  claim @bytes.size == @tags.size * @page_size

pub fn Flash.new(blocks: Count, pages_per_block: Count, page_size: Size) -> Flash {
  pages = blocks * pages_per_block
  Flash {
    pages_per_block,
    page_size,
    tags: List.filled(pages, none),
    bytes: List.filled(pages * page_size, u8(0)),
  }
}

pub fn Flash.is_programmed(self, page: Int) -> Bool {
  0 <= page < @tags.size and @tags[page] is not none
}

pub fn Flash.tag(self, page: Size) -> Tag { @tags[page] else panic("an erased page has no tag") }

pub fn Flash.read(self, page: Size) -> [u8] {
  require @is_programmed(page)

  claim result == @bytes_of(page)

  @bytes[page * @page_size..(page + 1) * @page_size]
}

pub fn Flash.program(edit self, page: Size, tag: Tag, contents: [u8]) {
  require contents.size == @page_size
  proved require @can_program(page)

  claim never panics except [count_one]
  claim @tags == (old @tags).with_item_at(page, tag) and @writes == old @writes + 1
  claim @bytes_of(page) == contents
  claim every other in 0..@tags.size {
    other == page or @bytes_of(other) == (old self).bytes_of(other)
  }

  @program_tag(page, tag)
  @bytes[page * @page_size..(page + 1) * @page_size].copy_from(contents)
}

// Programs a page with another page's data and a new tag, as NAND's copy-back command does.
pub fn Flash.copy_back(edit self, from: Size, to: Size, tag: Tag) {
  require @is_programmed(from)
  proved require @can_program(to)

  claim never panics except [count_one]
  claim @tags == (old @tags).with_item_at(to, tag) and @writes == old @writes + 1
  claim @bytes_of(to) == (old self).bytes_of(from)
  claim every other in 0..@tags.size {
    other == to or @bytes_of(other) == (old self).bytes_of(other)
  }

  @program_tag(to, tag)
  @bytes.copy_items(from * @page_size, to * @page_size, @page_size)
}

fn Flash.program_tag(edit self, page: Size, tag: Tag) {
  if @tags[page] is not none { panic("a page is erased before it's programmed again") }
  if page % @pages_per_block > 0 and @tags[page - 1] is none {
    panic("a block's pages are programmed in order")
  }

  @tags[page] = tag
  count_one(edit @writes)
}

// The bytes are left as they are, since nothing can read a page that has no tag.
pub fn Flash.erase(edit self, block: Size) {
  proved require (block + 1) * @pages_per_block <= @tags.size

  claim never panics except [count_one]
  claim every page in 0..@tags.size { @bytes_of(page) == (old self).bytes_of(page) }

  @tags[block * @pages_per_block..(block + 1) * @pages_per_block].fill(none)
  count_one(edit @erases)
}

// Whether a page is erased, and is the next in its block.
pub spec fn Flash.can_program(self, page: Size) -> Bool {
  page < @tags.size
    and @tags[page] is none
    and (page % @pages_per_block == 0 or @tags[page - 1] is not none)
}

// What a page's cells hold, whether or not it can be read.
pub spec fn Flash.bytes_of(self, page: Int) -> [u8] {
  (start, end) = (page * @page_size, (page + 1) * @page_size)
  if 0 <= start and end <= @bytes.size { @bytes[start..end] } else { [] }
}
