// Appends each page to the open block of the group in its tag. Every change to the store and to the
// record of blocks is made here, so that the two can't disagree.

import ./blocks { Blocks }
import ./flash { Flash, Tag }
import ./options { Options }
import ./store { Destination, Store }

pub type Streams { pub readonly store: Store, pub readonly blocks: Blocks }

pub fn Streams.new(options: Options) -> Streams {
  flash = Flash.new(options.blocks, options.pages_per_block, options.page_size)
  Streams {
    store: Store.new(flash, options.capacity),
    blocks: Blocks.new(options.blocks, options.pages_per_block, options.groups),
  }
}

// Makes `contents` the data of the tag's address. The page that it replaces is then dead.
pub fn Streams.write(edit self, tag: Tag, contents: [u8]) {
  require contents.size == @store.flash.page_size

  page = @blocks.allocate(tag.group, tag.written_at)
  if @store.page_of(tag.address) is some(replaced) { @blocks.mark_dead(replaced, tag.written_at) }
  @store.write(Destination { page, tag }, contents)
}

// Moves the data of the tag's address. Its old page isn't marked dead, since that would requeue a
// block that's about to be erased.
pub fn Streams.relocate(edit self, tag: Tag, now: Size) {
  page = @blocks.allocate(tag.group, now)
  @store.relocate(Destination { page, tag })
}

// Erases a full block that holds no address's data, and frees it.
pub fn Streams.erase(edit self, block: Size) {
  proved require @store.is_unused(
    block * @store.flash.pages_per_block,
    (block + 1) * @store.flash.pages_per_block,
  )

  @store.erase(block)
  @blocks.release(block)
}
