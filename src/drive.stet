// The drive, which places the host's writes on the flash, and cleans blocks to make room for more.

import ./blocks { Blocks }
import ./flash { Flash, Tag }
import ./life { lasting }
import ./options { Options, OptionsError }
import ./report { Counts }
import ./store { Destination, Store }

pub type AccessError = no_such_address(Int) | wrong_page_size(Size)

AccessError is Shown {
  fn text(self) -> Text {
    match self {
      :no_such_address(address) => "address {address} isn't on the drive"
      :wrong_page_size(size) => "a write has to be one whole page, and this one has {size} bytes"
    }
  }
}

pub type Drive {
  pub readonly options: Options,
  store: Store,
  blocks: Blocks,
  // This is also the drive's clock.
  host_writes: Size = 0,
  copies: Size = 0,
}

// Makes an empty drive, with flash of its own.
pub fn Drive.new(options: Options) -> Drive fails OptionsError {
  options.validate()
  flash = Flash.new(options.blocks, options.pages_per_block, options.page_size)
  Drive {
    options,
    store: Store.new(flash, options.capacity),
    blocks: Blocks.new(options.blocks, options.pages_per_block, 1),
  }
}

// Returns what was last written to an address, or none if nothing has been.
pub fn Drive.read(self, address: Int) -> [u8]? fails AccessError {
  @store.read(@checked_address(address))
}

// Writes one page, and cleans at most one block. A write that fails changes nothing.
pub fn Drive.write(edit self, address: Int, contents: [u8]) fails AccessError {
  checked = @checked_address(address)
  if contents.size != @options.page_size { fail :wrong_page_size(contents.size) }

  if @store.page_of(checked) is some(replaced) { @blocks.mark_dead(replaced, @host_writes) }
  to = @allocate(checked, @host_writes)
  @store.write(to, contents)
  @host_writes += 1

  // A write uses one page, and cleaning gains at least one, so the room never falls below this.
  if @blocks.room <= @options.pages_per_block { @clean() }
}

pub fn Drive.counts(self) -> Counts {
  Counts {
    host_writes: @host_writes,
    copies: @copies,
    flash_writes: @store.flash.writes,
    erases: @store.flash.erases,
  }
}

fn Drive.checked_address(self, address: Int) -> u32 fails AccessError {
  if not 0 <= address < @options.capacity { fail :no_such_address(address) }
  u32(address)
}

fn Drive.allocate(edit self, address: u32, written_at: Size) -> Destination {
  Destination {
    page: @blocks.allocate(0, @host_writes),
    tag: Tag { address, group: 0, written_at, predicted_life: lasting },
  }
}

// Copies the live pages out of one full block, and erases it.
fn Drive.clean(edit self) {
  victim = @blocks.victim(@host_writes) else panic("the spare blocks leave a dead page to reclaim")
  pages_per_block = @store.flash.pages_per_block
  for page in victim * pages_per_block..(victim + 1) * pages_per_block {
    tag = @store.live_tag(page) else continue
    to = @allocate(tag.address, tag.written_at)
    @store.relocate(to)
    @copies += 1
  }

  @store.erase(victim)
  @blocks.release(victim)
}
