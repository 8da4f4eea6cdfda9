// Appends each page to the open block of the group in its tag. Every change to the store and to the
// record of blocks is made here, so that the two can't disagree.

import ./blocks { Blocks }
import ./counter { count_one }
import ./flash { Flash, Tag }
import ./options { Options }
import ./store { Destination, Store }

pub type Streams { pub readonly store: Store, pub readonly blocks: Blocks }
  claim @store.flash.pages_per_block == @blocks.pages_per_block
  claim @store.flash.tags.size == @blocks.states.size * @blocks.pages_per_block
  // The pages that are programmed are those that were allocated.
  claim every page, tag in @store.flash.tags { (tag is not none) == @blocks.is_allocated(page) }
  // Each is for an address on the drive, and is in a block of its own group.
  claim every page, spare in @store.flash.tags {
    if spare is some(tag) {
      tag.address < @store.pages.size
        and @blocks.owners.get(page / @blocks.pages_per_block) == Int(tag.group)
    }
  }
  // The chip's counts are true: each write took a page, which is still in use or has been erased.
  claim @store.flash.writes
    == @store.flash.erases * @blocks.pages_per_block + @store.flash.tags.size - @blocks.room
  // A page that holds data isn't counted as dead.
  claim every block, state in @blocks.states { @store.addresses_in(block) <= state.live_pages() }

pub fn Streams.new(options: Options) -> Streams {
  claim result.has_shape(options) and result.store.flash.writes == 0
  claim result.blocks.room == options.blocks * options.pages_per_block
    and result.unmarked_pages() == 0
  claim every address: Int { result.store.page_at(address) is none }

  flash = Flash.new(options.blocks, options.pages_per_block, options.page_size)
  Streams {
    store: Store.new(flash, options.capacity),
    blocks: Blocks.new(options.blocks, options.pages_per_block, options.groups),
  }
}

// Makes `contents` the data of the tag's address. The page that it replaces is then dead.
pub fn Streams.write(edit self, tag: Tag, contents: [u8]) {
  require contents.size == @store.flash.page_size
  proved require @can_append(tag)

  claim never panics except [count_one]
  claim @blocks.room == old @blocks.room - 1 and @store.flash.writes == old @store.flash.writes + 1
  claim @unmarked_pages() == (old self).unmarked_pages()
  claim @store.data_at(tag.address) == contents and @store.tag_at(tag.address) == tag
  claim every other: Int {
    other == tag.address or @store.data_at(other) == (old @store).data_at(other)
  }

  claim every other: Int { other == tag.address or @store.is_unmoved(old @store, other) }

  page = @blocks.allocate(tag.group, tag.written_at)
  if @store.page_of(tag.address) is some(replaced) { @blocks.mark_dead(replaced, tag.written_at) }
  @store.write(Destination { page, tag }, contents)
}

// Discards an address's data. Its page is then dead, as if a write at time `now` had replaced it.
pub fn Streams.discard(edit self, address: Size, now: Size) {
  proved require @store.page_at(address) is not none

  claim never panics
  claim @blocks.room == old @blocks.room and identical(@store.flash, old @store.flash)
  claim @unmarked_pages() == (old self).unmarked_pages()
  claim @store.addresses_used == old @store.addresses_used - 1
  claim @store.page_at(address) is none
  claim every other: Int {
    other == address or @store.data_at(other) == (old @store).data_at(other)
  }

  claim every other: Int { other == address or @store.is_unmoved(old @store, other) }

  page = @store.page_of(address) else panic("only an address that holds data is discarded")
  @blocks.mark_dead(page, now)
  @store.discard(address)
}

// Moves the data of the tag's address. Its old page isn't marked dead, since that would requeue a
// block that's about to be erased.
pub fn Streams.relocate(edit self, tag: Tag, now: Size) {
  proved require @can_append(tag), @store.page_at(tag.address) is not none

  claim never panics except [count_one]
  claim @blocks.room == old @blocks.room - 1 and @store.flash.writes == old @store.flash.writes + 1
  claim @unmarked_pages() == (old self).unmarked_pages() + 1
  claim every address: Int { @store.data_at(address) == (old @store).data_at(address) }
  claim every other: Int { other == tag.address or @store.is_unmoved(old @store, other) }

  // The data goes to a page that was erased.
  claim @store.page_at(tag.address) is some(to)
    and not (old @store).flash.is_programmed(to)
    and @store.flash.tags == (old @store.flash.tags).with_item_at(to, tag)
    and @store.pages == (old @store.pages).with_item_at(tag.address, u32(to))

  page = @blocks.allocate(tag.group, now)
  @store.relocate(Destination { page, tag })
}

// Erases a full block that holds no address's data, and frees it.
pub fn Streams.erase(edit self, block: Size) {
  require block < @blocks.states.size, @blocks.states[block].used_pages == @blocks.pages_per_block
  proved require @store.is_unused(
    block * @store.flash.pages_per_block,
    (block + 1) * @store.flash.pages_per_block,
  )

  claim never panics except [count_one]
  claim @blocks.room == old @blocks.room + @blocks.pages_per_block
  claim @unmarked_pages() == (old self).unmarked_pages() - (old @blocks.states)[block].live_pages()
  claim every address: Int { @store.is_unmoved(old @store, address) }

  @store.erase(block)
  @blocks.release(block)
}

pub proof fn no_block_mixes_groups(streams: Streams, page: Size, other: Size) {
  spec flash = streams.store.flash

  require flash.is_programmed(page), flash.is_programmed(other)
  require page / flash.pages_per_block == other / flash.pages_per_block

  claim flash.tags[page]?.group == flash.tags[other]?.group
}

pub spec fn Streams.can_append(self, tag: Tag) -> Bool {
  tag.address < @store.pages.size and @blocks.can_allocate(tag.group)
}

pub spec fn Streams.has_shape(self, options: Options) -> Bool {
  @blocks.states.size == options.blocks
    and @blocks.pages_per_block == options.pages_per_block
    and @blocks.open.size == options.groups
    and @store.pages.size == options.capacity
    and @store.flash.page_size == options.page_size
}

// The number of pages whose data has moved away, but that aren't marked dead.
pub spec fn Streams.unmarked_pages(self) -> Int { @blocks.live_pages() - @store.addresses_used }
