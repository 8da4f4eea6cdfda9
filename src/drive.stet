// The drive, which places the host's writes on the flash, and cleans blocks to make room for more.
// This file has its state and the calls that only read it. Its parts have the calls that change it.

part drive/trim, drive/write, drive/write_specs

import ./access_error { AccessError }
import ./cleaning { clean, is_regrouped, needs_cleaning }
import ./counter { count_one }
import ./flash { Tag }
import ./groups { Groups }
import ./life { Life, Prediction, lasting }
import ./options { Options, OptionsError }
import ./predictor { Predictor }
import ./report { Counts }
import ./schedule { is_time_to_adapt }
import ./sequence { Sequence }
import ./streams { Streams }

pub type Drive {
  pub readonly options: Options,
  streams: Streams,
  predictor: Predictor,
  groups: Groups,
  // The sequence that the latest write is in, unless that write gave a life.
  sequence: Sequence? = none,
  // This is also the drive's clock.
  host_writes: Size = 0,
  copies: Size = 0,
  discarded: Size = 0,
}
  claim @streams.store.flash.writes == @host_writes + @copies
  claim @discarded + @streams.store.addresses_used <= @host_writes
  claim @predictor.bytes() <= 2 * @options.ranges
  claim @groups.boundaries.size == @options.groups - 1
  claim @streams.has_shape(@options) and @predictor.covers(@options.capacity)
  claim if @sequence is some(sequence) { sequence.pages <= @options.pages_per_block }
  // The next write will find room, and so will any cleaning that it causes.
  claim @options.is_workable()
  claim @streams.blocks.room > @streams.blocks.reserve() and @streams.unmarked_pages() <= 0
  claim every address: Int {
    if @streams.store.tag_at(address) is some(tag) { tag.written_at < @host_writes }
  }

// Makes an empty drive, with flash of its own.
pub fn Drive.new(options: Options) -> Drive fails OptionsError {
  claim never panics
  claim succeeds == options.is_workable()
  claim if succeeds {
    result.options == options and result.counts().flash_writes == 0 and result.discarded == 0
  }

  claim if succeeds { result.sequence is none }
  claim if succeeds {
    every address: Int { result.data_at(address) is none }
  }

  options.validate()
  Drive {
    options,
    streams: Streams.new(options),
    predictor: Predictor.new(options.capacity, options.ranges),
    groups: Groups.new(options.groups),
  }
}

// What `read` returns, for use in claims.
pub spec fn Drive.data_at(self, address: Int) -> [u8]? { @streams.store.data_at(address) }

// Returns what was last written to an address, or none if it was never written or is trimmed.
pub fn Drive.read(self, address: Int) -> [u8]? fails AccessError {
  claim never panics
  claim succeeds == (0 <= address < @options.capacity)
  claim if succeeds { result == @data_at(address) }

  @streams.store.read(@checked_address(address))
}

// The life that an ordinary write to this address would take now. That's its sequence's prediction
// if it would continue one, and otherwise its range's estimate.
pub fn Drive.predicted_life(self, address: Int) -> Life fails AccessError {
  claim never panics

  @sequence_after(@checked_address(address)).life
}

// The group that a predicted life selects now. Group 0 is the shortest-lived.
pub fn Drive.group_for(self, life: Life) -> Size { @groups.group_for(life) }

pub proof fn longer_life_never_selects_shorter_group(drive: Drive, shorter: Life, longer: Life) {
  require shorter <= longer

  claim drive.group_for(shorter) <= drive.group_for(longer)
}

// The shortest life of each group but the first, in order.
pub fn Drive.boundaries(self) -> [Life] { @groups.boundaries }

// What `tag` returns, for use in claims.
pub spec fn Drive.tag_at(self, address: Int) -> Tag? { @streams.store.tag_at(address) }

// Says how an address's data was last placed, or returns none if it holds no data.
pub fn Drive.tag(self, address: Int) -> Tag? fails AccessError {
  claim never panics
  claim succeeds == (0 <= address < @options.capacity)
  claim if succeeds { result == @tag_at(address) }

  @streams.store.tag_of(@checked_address(address))
}

// The size of the tables that predict lives and choose groups.
pub fn Drive.predictor_bytes(self) -> Int {
  // The limit is the same on a drive of any size, after any number of writes.
  claim result <= 2 * @options.ranges + 8 * @options.groups + 960

  @predictor.bytes() + @groups.bytes()
}

pub fn Drive.counts(self) -> Counts {
  claim result.flash_writes == result.host_writes + result.copies
  claim result.flash_writes == @streams.store.flash.writes and result.host_writes == @host_writes
  claim result.erases == @streams.store.flash.erases and result.discarded == @discarded

  Counts {
    host_writes: @host_writes,
    copies: @copies,
    flash_writes: @streams.store.flash.writes,
    erases: @streams.store.flash.erases,
    discarded: @discarded,
  }
}

// The number of addresses that hold data now.
pub fn Drive.addresses_used(self) -> Size {
  claim result == @addresses_among(0, @options.capacity)

  @streams.store.addresses_used
}

// The number of addresses from `first` up to `end` that hold data, for use in claims.
pub spec fn Drive.addresses_among(self, first: Int, end: Int) -> Int {
  range_list(first, end).count(address => @tag_at(address) is not none)
}

fn Drive.checked_address(self, address: Int) -> u32 fails AccessError {
  if not 0 <= address < @options.capacity { fail :no_such_address(address) }
  u32(address)
}
