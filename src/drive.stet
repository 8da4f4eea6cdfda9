// The drive, which places the host's writes on the flash, and cleans blocks to make room for more.

import ./blocks { Blocks }
import ./flash { Flash, Tag }
import ./groups { Groups }
import ./life { Life }
import ./options { Options, OptionsError }
import ./predictor { Predictor }
import ./report { Counts }
import ./store { Destination, Store }

// The boundaries move 16 times for each capacity's worth of writes, so that a burst that's small
// beside the drive doesn't upset them. A tiny drive still waits for enough writes to go by.
const adaptations_per_fill = 16
const min_adaptation_period = 64

pub type AccessError = no_such_address(Int) | wrong_page_size(Size)

AccessError is Shown {
  fn text(self) -> Text {
    match self {
      :no_such_address(address) => "address {address} isn't on the drive"
      :wrong_page_size(size) => "a write has to be one whole page, and this one has {size} bytes"
    }
  }
}

pub type Drive {
  pub readonly options: Options,
  store: Store,
  blocks: Blocks,
  predictor: Predictor,
  groups: Groups,
  // This is also the drive's clock.
  host_writes: Size = 0,
  copies: Size = 0,
}
  claim @store.flash.writes == @host_writes + @copies
  claim @predictor.bytes() <= 2 * @options.ranges
  claim @groups.boundaries.size == @options.groups - 1

// Makes an empty drive, with flash of its own.
pub fn Drive.new(options: Options) -> Drive fails OptionsError {
  claim if succeeds {
    result.options == options and result.counts().flash_writes == 0
  }

  claim if succeeds {
    every address: Int { result.data_at(address) is none }
  }

  options.validate()
  flash = Flash.new(options.blocks, options.pages_per_block, options.page_size)
  Drive {
    options,
    store: Store.new(flash, options.capacity),
    blocks: Blocks.new(options.blocks, options.pages_per_block, options.groups),
    predictor: Predictor.new(options.capacity, options.ranges),
    groups: Groups.new(options.groups),
  }
}

// What `read` returns, for use in claims.
pub spec fn Drive.data_at(self, address: Int) -> [u8]? { @store.data_at(address) }

// Returns what was last written to an address, or none if nothing has been.
pub fn Drive.read(self, address: Int) -> [u8]? fails AccessError {
  claim succeeds == (0 <= address < @options.capacity)
  claim if succeeds { result == @data_at(address) }

  @store.read(@checked_address(address))
}

// Writes one page, and cleans at most one block. A write that fails changes nothing.
pub fn Drive.write(edit self, address: Int, contents: [u8]) fails AccessError {
  claim succeeds == (0 <= address < @options.capacity and contents.size == @options.page_size)
  claim if fails { identical(self, old self) } else { @host_writes == old @host_writes + 1 }
  claim if succeeds { @data_at(address) == contents }
  claim every other: Int {
    other == address or @data_at(other) == (old self).data_at(other)
  }

  checked = @checked_address(address)
  if contents.size != @options.page_size { fail :wrong_page_size(contents.size) }

  now = @host_writes
  to = @allocate(checked, now, @predictor.predict(checked))
  if @store.page_of(checked) is some(replaced) {
    @predictor.learn(checked, now - @store.flash.tag(replaced).written_at)
    @blocks.mark_dead(replaced, now)
  }

  @store.write(to, contents)
  @host_writes += 1

  period = max(@options.capacity / adaptations_per_fill, min_adaptation_period)
  if @host_writes % period == 0 { @groups.adapt() }

  // A write uses one page and cleaning gains at least one, so cleaning always starts with this much
  // room. That's enough for a victim's pages even if every other group has just opened a block.
  if @blocks.room <= @options.groups * @options.pages_per_block { @clean() }
}

// The life that the next write would be given, if it were to this address.
pub fn Drive.predicted_life(self, address: Int) -> Life fails AccessError {
  @predictor.predict(@checked_address(address))
}

// The group that a predicted life selects now. Group 0 is the shortest-lived.
pub fn Drive.group_for(self, life: Life) -> Size { @groups.group_for(life) }

pub proof fn longer_life_never_selects_shorter_group(drive: Drive, shorter: Life, longer: Life) {
  require shorter <= longer

  claim drive.group_for(shorter) <= drive.group_for(longer)
}

// The shortest life of each group but the first, in order.
pub fn Drive.boundaries(self) -> [Life] { @groups.boundaries }

// Says how an address's data was last placed, or returns none if it was never written.
pub fn Drive.tag(self, address: Int) -> Tag? fails AccessError {
  @store.flash.tag(try @store.page_of(@checked_address(address)))
}

// The size of the tables that predict lives and choose groups.
pub fn Drive.predictor_bytes(self) -> Int {
  // The limit is the same on a drive of any size, after any number of writes.
  claim result <= 2 * @options.ranges + 8 * @options.groups + 960

  @predictor.bytes() + @groups.bytes()
}

pub fn Drive.counts(self) -> Counts {
  claim result.flash_writes == result.host_writes + result.copies
  claim result.flash_writes == @store.flash.writes and result.host_writes == @host_writes

  Counts {
    host_writes: @host_writes,
    copies: @copies,
    flash_writes: @store.flash.writes,
    erases: @store.flash.erases,
  }
}

fn Drive.checked_address(self, address: Int) -> u32 fails AccessError {
  if not 0 <= address < @options.capacity { fail :no_such_address(address) }
  u32(address)
}

// Finds a page for a write or a copy, in the group that its predicted life selects.
fn Drive.allocate(edit self, address: u32, written_at: Size, predicted_life: Life) -> Destination {
  claim result.tag.group == @group_for(result.tag.predicted_life)

  group = @group_for(predicted_life)
  @groups.record(predicted_life)
  Destination {
    page: @blocks.allocate(group, @host_writes),
    tag: Tag { address, group: u32(group), written_at, predicted_life },
  }
}

// The prediction for a page that's about to be copied.
fn Drive.revised_life(self, tag: Tag) -> Life {
  claim result >= tag.predicted_life
  claim if @host_writes > tag.written_at + tag.predicted_life {
    @group_for(result) > tag.group or @group_for(result) == @boundaries().size
  }

  age = @host_writes - tag.written_at
  if age > tag.predicted_life { @groups.extended_life(tag.group, age) } else { tag.predicted_life }
}

// Copies the live pages out of one full block, and erases it.
fn Drive.clean(edit self) {
  claim every address: Int { @data_at(address) == (old self).data_at(address) }

  victim = @blocks.victim(@host_writes) else panic("the spare blocks leave a dead page to reclaim")
  pages_per_block = @store.flash.pages_per_block
  for page in victim * pages_per_block..(victim + 1) * pages_per_block {
    // The pages that are done hold no live data, and can't gain any until they're erased.
    invariant @store.is_unused(victim * pages_per_block, page)
    invariant every done in victim * pages_per_block..page { @store.flash.is_programmed(done) }

    tag = @store.live_tag(page) else continue
    to = @allocate(tag.address, tag.written_at, @revised_life(tag))
    @store.relocate(to)
    @copies += 1
  }

  @store.erase(victim)
  @blocks.release(victim)
}
