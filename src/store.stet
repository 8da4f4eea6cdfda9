// Maps the host's addresses to pages of flash. This is the only module that changes the flash. It's
// told where to put each page, and knows nothing of why, so a bad choice can't cost any data.
//
// Each lookup comes twice. `page_of`, `tag_of` and `read` are the code that runs, and need an
// address on the drive. `page_at`, `tag_at` and `data_at` are what claims use. They never run, and
// give none for any other Int, so a claim can speak of every address. They're written separately
// so that one slip can't change both the code and the claim that checks it.

import ./counter { count_one }
import ./flash { Flash, Tag, max_pages }

const no_page: u32 = max_pages

pub type Store {
  pub readonly flash: Flash,
  // The page that holds each address's latest data.
  pub readonly pages: List<u32>,
  // The number of addresses that hold data.
  pub readonly addresses_used: Size = 0,
}
  claim @addresses_used == @pages.count(page => page != no_page)
  claim @flash.tags.size <= max_pages
  claim every address, page in @pages {
    page == no_page
      or (page < @flash.tags.size and @flash.tags[page] is some(tag) and tag.address == address)
  }

// Where a page is to be programmed, and what its spare area will say.
pub data Destination { page: Size, tag: Tag }

pub fn Store.new(take flash: Flash, capacity: Size) -> Store {
  require flash.tags.size <= max_pages

  claim every address: Int { result.data_at(address) is none }

  Store { flash, pages: List.filled(capacity, no_page) }
}

pub fn Store.page_of(self, address: Size) -> Size? {
  page = @pages[address]
  if page == no_page { none } else { Int(page) }
}

pub fn Store.tag_of(self, address: Size) -> Tag? {
  proved require address < @pages.size

  claim never panics
  claim result == @tag_at(address)

  @flash.tag(try @page_of(address))
}

pub fn Store.read(self, address: Size) -> [u8]? {
  claim result == @data_at(address)

  @flash.read(try @page_of(address))
}

// Makes `contents` the data of the address in the destination's tag.
pub fn Store.write(edit self, to: Destination, contents: [u8]) {
  require contents.size == @flash.page_size
  proved require @flash.can_program(to.page), to.tag.address < @pages.size

  claim never panics except [count_one]
  claim @data_at(to.tag.address) == contents
  claim every other: Int {
    other == to.tag.address or @data_at(other) == (old self).data_at(other)
  }

  @flash.program(to.page, to.tag, contents)
  if @pages[to.tag.address] == no_page { @addresses_used += 1 }
  @pages[to.tag.address] = u32(to.page)
}

// Forgets an address's data. Its page stays programmed, but nothing leads to it any more.
pub fn Store.discard(edit self, address: Size) {
  proved require @page_at(address) is not none

  claim never panics
  claim @page_at(address) is none
  claim every other: Int {
    other == address or @data_at(other) == (old self).data_at(other)
  }

  @pages[address] = no_page
  @addresses_used -= 1
}

// Returns a programmed page's tag, unless it was discarded or a newer page has replaced it.
pub fn Store.live_tag(self, page: Size) -> Tag? {
  proved require page < @flash.tags.size
    and @flash.tags[page] is some(spare)
    and spare.address < @pages.size

  claim never panics

  tag = @flash.tag(page)
  if @pages[tag.address] == page { tag } else { none }
}

// Moves the data of the address in the destination's tag.
pub fn Store.relocate(edit self, to: Destination) {
  proved require @flash.can_program(to.page), @page_at(to.tag.address) is not none

  claim never panics except [count_one]
  claim every address: Int { @data_at(address) == (old self).data_at(address) }

  from = @page_of(to.tag.address) else panic("only an address that was written is relocated")
  @flash.copy_back(from, to.page, to.tag)
  @pages[to.tag.address] = u32(to.page)
}

pub fn Store.erase(edit self, block: Size) {
  proved require (block + 1) * @flash.pages_per_block <= @flash.tags.size
  proved require @is_unused(block * @flash.pages_per_block, (block + 1) * @flash.pages_per_block)

  claim never panics except [count_one]
  claim every address: Int { @data_at(address) == (old self).data_at(address) }

  @flash.erase(block)
}

pub spec fn Store.data_at(self, address: Int) -> [u8]? {
  if @pages.get(address) is some(page) and page != no_page { @flash.bytes_of(page) } else { none }
}

// Whether no address has its data in the pages from `start` up to `end`.
pub spec fn Store.is_unused(self, start: Int, end: Int) -> Bool {
  every page in @pages { page == no_page or not start <= page < end }
}

pub spec fn Store.page_at(self, address: Int) -> Int? {
  if @pages.get(address) is some(page) and page != no_page { Int(page) } else { none }
}

pub spec fn Store.tag_at(self, address: Int) -> Tag? {
  if @page_at(address) is some(page) and page < @flash.tags.size { @flash.tags[page] } else { none }
}

// Whether an address has its data in the pages from `start` up to `end`.
pub spec fn Store.is_within(self, address: Int, start: Int, end: Int) -> Bool {
  @page_at(address) is some(page) and start <= page < end
}

// Whether an address has the same page and tag as it had before.
pub spec fn Store.is_unmoved(self, before: Store, address: Int) -> Bool {
  @page_at(address) == before.page_at(address) and @tag_at(address) == before.tag_at(address)
}

// The number of addresses whose data is in a block.
pub spec fn Store.addresses_in(self, block: Int) -> Int {
  @pages.count(page => page != no_page and Int(page) / @flash.pages_per_block == block)
}
