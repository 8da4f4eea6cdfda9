// Maps the host's addresses to pages of flash. This is the only module that changes the flash. It's
// told where to put each page, and knows nothing of why, so a bad choice can't cost any data.

import ./flash { Flash, Tag, max_pages }

const no_page: u32 = max_pages

pub type Store {
  pub readonly flash: Flash,
  // The page that holds each address's latest data.
  pages: List<u32>,
}

// Where a page is to be programmed, and what its spare area will say.
pub data Destination { page: Size, tag: Tag }

pub fn Store.new(take flash: Flash, capacity: Size) -> Store {
  Store { flash, pages: List.filled(capacity, no_page) }
}

pub fn Store.page_of(self, address: Size) -> Size? {
  page = @pages[address]
  if page == no_page { none } else { Int(page) }
}

pub fn Store.read(self, address: Size) -> [u8]? { @flash.read(try @page_of(address)) }

// Makes `contents` the data of the address in the destination's tag.
pub fn Store.write(edit self, to: Destination, contents: [u8]) {
  require contents.size == @flash.page_size

  @flash.program(to.page, to.tag, contents)
  @pages[to.tag.address] = u32(to.page)
}

// Returns a page's tag, unless the page is erased or a newer one has replaced it.
pub fn Store.live_tag(self, page: Size) -> Tag? {
  tag = try @flash.tags[page]
  if @pages[tag.address] == page { tag } else { none }
}

// Moves the data of the address in the destination's tag.
pub fn Store.relocate(edit self, to: Destination) {
  from = @page_of(to.tag.address) else panic("only an address that was written is relocated")
  @flash.copy_back(from, to.page, to.tag)
  @pages[to.tag.address] = u32(to.page)
}

// The block's live pages have to be relocated first.
pub fn Store.erase(edit self, block: Size) { @flash.erase(block) }
