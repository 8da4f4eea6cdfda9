// The drive, which places the host's writes on the flash, and cleans blocks to make room for more.

import ./access_error { AccessError }
import ./cleaning { clean, is_regrouped, needs_cleaning }
import ./counter { count_one }
import ./flash { Tag }
import ./groups { Groups }
import ./life { Life, Prediction, lasting }
import ./options { Options, OptionsError }
import ./predictor { Predictor }
import ./report { Counts }
import ./schedule { is_time_to_adapt }
import ./sequence { Sequence }
import ./streams { Streams }

pub type Drive {
  pub readonly options: Options,
  streams: Streams,
  predictor: Predictor,
  groups: Groups,
  // The sequence that the latest write is in, unless that write gave a life.
  sequence: Sequence? = none,
  // This is also the drive's clock.
  host_writes: Size = 0,
  copies: Size = 0,
  discarded: Size = 0,
}
  claim @streams.store.flash.writes == @host_writes + @copies
  claim @discarded + @streams.store.addresses_used <= @host_writes
  claim @predictor.bytes() <= 2 * @options.ranges
  claim @groups.boundaries.size == @options.groups - 1
  claim @streams.has_shape(@options) and @predictor.covers(@options.capacity)
  claim if @sequence is some(sequence) { sequence.pages <= @options.pages_per_block }
  // The next write will find room, and so will any cleaning that it causes.
  claim @options.is_workable()
  claim @streams.blocks.room > @streams.blocks.reserve() and @streams.unmarked_pages() <= 0
  claim every address: Int {
    if @streams.store.tag_at(address) is some(tag) { tag.written_at < @host_writes }
  }

// Makes an empty drive, with flash of its own.
pub fn Drive.new(options: Options) -> Drive fails OptionsError {
  claim never panics
  claim succeeds == options.is_workable()
  claim if succeeds {
    result.options == options and result.counts().flash_writes == 0 and result.discarded == 0
  }

  claim if succeeds { result.sequence is none }
  claim if succeeds {
    every address: Int { result.data_at(address) is none }
  }

  options.validate()
  Drive {
    options,
    streams: Streams.new(options),
    predictor: Predictor.new(options.capacity, options.ranges),
    groups: Groups.new(options.groups),
  }
}

// What `read` returns, for use in claims.
pub spec fn Drive.data_at(self, address: Int) -> [u8]? { @streams.store.data_at(address) }

// Returns what was last written to an address, or none if it was never written or is trimmed.
pub fn Drive.read(self, address: Int) -> [u8]? fails AccessError {
  claim never panics
  claim succeeds == (0 <= address < @options.capacity)
  claim if succeeds { result == @data_at(address) }

  @streams.store.read(@checked_address(address))
}

// Writes one page, and cleans at most one block. A write that fails changes nothing.
pub fn Drive.write(edit self, address: Int, contents: [u8]) fails AccessError uses nothing {
  claim never panics except [count_one]
  claim terminates
  claim succeeds == (0 <= address < @options.capacity and contents.size == @options.page_size)
  claim if fails { identical(self, old self) }

  // The page is placed by the prediction that stood before it arrived.
  claim if succeeds {
    spec life = (old self).predicted_life(address)
    @has_written(old self, address, contents)
      and @has_placed(old self, address, Prediction { life, is_given: false })
      and @has_learned(old self, address)
  }

  claim if succeeds { @has_sequenced(old self, address) }

  checked = @checked_write(address, contents)
  sequence = @sequence_after(checked)
  @sequence = sequence
  @place(checked, contents, Prediction { life: sequence.life, is_given: false })
}

// The sequence that an ordinary write to this address would continue or start, with its page added.
fn Drive.sequence_after(self, address: u32) -> Sequence {
  proved require address < @options.capacity

  @sequence?.continued(address, @options.pages_per_block)
    else Sequence.new(address, @predictor.predict(address))
}

// Like `write`, but this one page takes `life` as its prediction, and it ends any sequence.
// Its copies keep that life, unless they've outlived it and it would stop them moving up a group.
pub fn Drive.write_with_life(edit self, address: Int, contents: [u8], life: Int) fails AccessError
    uses nothing {
  claim never panics except [count_one]
  claim terminates
  claim if not 0 <= address < @options.capacity {
    fails :no_such_address(address)
  } else if contents.size != @options.page_size {
    fails :wrong_page_size(contents.size)
  } else if not 1 <= life <= lasting {
    fails :impossible_life(life)
  } else {
    succeeds
  }

  claim if fails { identical(self, old self) }
  claim if succeeds {
    @has_written(old self, address, contents)
      and @has_placed(old self, address, Prediction { life, is_given: true })
      and @has_learned(old self, address)
      and @sequence is none
  }

  checked = @checked_write(address, contents)
  given = Life.of(life) else fail :impossible_life(life)
  @sequence = none
  @place(checked, contents, Prediction { life: given, is_given: true })
}

// Carries out a write of either kind, once it has been checked.
fn Drive.place(edit self, address: u32, contents: [u8], prediction: Prediction) {
  proved require address < @options.capacity, contents.size == @options.page_size

  claim never panics except [count_one]
  claim @has_written(old self, address, contents)
  claim @has_placed(old self, address, prediction)
  claim @has_learned(old self, address)

  // All that the predictor learns is how long the page that's being replaced really lived.
  claim Predictor.learn.calls.size == Int((old self).tag_at(address) is not none)
  claim before Predictor.learn(_, learned, lived) {
    learned == address and (old self).tag_at(address)?.written_at == old @host_writes - lived
  }

  // The boundaries move when README.md says that they do, and at no other time. Its 16 and 64 are
  // written out on purpose, so that a slip in the constants of schedule.stet fails this claim.
  claim if @host_writes % max(@options.capacity / 16, 64) == 0 {
    Groups.adapt.calls.size == 1
  } else {
    @boundaries() == (old self).boundaries()
  }

  @learn_from_overwrite(address)
  tag = @groups.assign(address, @host_writes, prediction)
  @streams.write(tag, contents)
  @host_writes += 1

  if is_time_to_adapt(@host_writes, @options.capacity) { @groups.adapt() }
  if needs_cleaning(@streams) { @copies += clean(edit @streams, edit @groups, @host_writes) }
}

// Teaches an address's range the life of the page that a write is about to replace, if it has one.
fn Drive.learn_from_overwrite(edit self, address: u32) {
  proved require address < @options.capacity

  if @streams.store.tag_of(address) is some(replaced) {
    @predictor.learn(address, @host_writes - replaced.written_at)
  }
}

// Whether the data and the counts are those of `prior` after one more write.
spec fn Drive.has_written(self, prior: Drive, address: Int, contents: [u8]) -> Bool {
  @host_writes == prior.host_writes + 1
    and @copies - prior.copies < @options.pages_per_block
    and @discarded == prior.discarded
    and @data_at(address) == contents
    and every other: Int { other == address or @data_at(other) == prior.data_at(other) }
}

// Whether a write has put its page in the group that `prediction` selects, and any other page that
// it moved in the group that suits it now. It may move the boundaries, and then copy its own page.
spec fn Drive.has_placed(self, prior: Drive, address: Int, prediction: Prediction) -> Bool {
  @tag_at(address) is some(tag)
    and tag.written_at == prior.host_writes
    and tag.predicted_life == prediction.life
    and tag.is_life_given == prediction.is_given
    and (tag.group == prior.group_for(tag.predicted_life)
      or (@copies > prior.copies and tag.group == @group_for(tag.predicted_life)))
    and every other: Int {
      other == address
        or @streams.store.is_unmoved(prior.streams.store, other)
        or is_regrouped(other, prior.streams.store, @streams.store, @boundaries(), @host_writes)
    }
}

// Whether an ordinary write has continued the sequence of `prior` if it should, and otherwise
// started one with its range's estimate. Either way, its page has that sequence's prediction.
spec fn Drive.has_sequenced(self, prior: Drive, address: Int) -> Bool {
  require 0 <= address < prior.options.capacity

  sequence = @sequence else return false
  if sequence.last_address != address { return false }
  if @tag_at(address)?.predicted_life != sequence.life { return false }

  if prior.sequence is some(earlier)
      and earlier.last_address == address - 1
      and earlier.pages < @options.pages_per_block {
    sequence.pages == earlier.pages + 1 and sequence.life == earlier.life
  } else {
    sequence.pages == 1 and sequence.life == prior.predictor.predict(address)
  }
}

// Whether a write has taught only how long the page that it replaced really lived. This settles
// every estimate without looking at a prediction, so a life that the host gives can't change one.
spec fn Drive.has_learned(self, prior: Drive, address: Int) -> Bool {
  replaced = prior.tag_at(address) else return identical(@predictor, prior.predictor)
  @predictor.has_learned(prior.predictor, address, prior.host_writes - replaced.written_at)
}

// Discards the data at `count` addresses, starting at `first`, and returns how many of them held
// any. It takes no time on the drive's clock. A trim that fails changes nothing.
pub fn Drive.trim(edit self, first: Int, count: Int) -> Size fails AccessError uses nothing {
  spec prior = old self
  spec capacity = prior.options.capacity

  claim never panics
  claim terminates
  claim if not 0 <= first < capacity {
    fails :no_such_address(first)
  } else if count < 0 {
    fails :negative_count(count)
  } else if first + count > capacity {
    fails :no_such_address(capacity)
  } else {
    succeeds
  }

  claim if fails { identical(self, prior) }

  // The run's data is gone, and every other address keeps its own.
  claim every address: Int {
    if succeeds and first <= address < first + count {
      @data_at(address) is none and @tag_at(address) is none
    } else {
      @data_at(address) == prior.data_at(address) and @tag_at(address) == prior.tag_at(address)
    }
  }

  claim if succeeds {
    result == prior.addresses_among(first, first + count)
      and @discarded == prior.discarded + result
      and @addresses_used() == prior.addresses_used() - result
  }

  // A trim isn't a write.
  claim @host_writes == prior.host_writes and @copies == prior.copies
  claim identical(@streams.store.flash, prior.streams.store.flash)
  claim identical(@groups, prior.groups) and @sequence == prior.sequence

  // Each discarded page teaches its life once, in rising order of address.
  claim Predictor.learn.calls.size == @discarded - prior.discarded
  claim before Predictor.learn(_, learned, lived) {
    first <= learned < first + count
      and prior.tag_at(learned)?.written_at == prior.host_writes - lived
      and every Predictor.learn(_, earlier, _) returned _ { earlier < learned }
  }

  claim every address in 0..capacity {
    @predictor.predict(address) == prior.predictor.predict(address)
      or any trimmed in first..first + count {
        prior.tag_at(trimmed) is not none and @predictor.is_same_range(address, trimmed)
      }
  }

  start: Size = @checked_address(first)
  if count < 0 { fail :negative_count(count) }
  if count > @options.capacity - start { fail :no_such_address(@options.capacity) }

  var discarded: Size = 0
  for address in start..start + count {
    invariant every other in 0..capacity {
      @predictor.predict(other) == prior.predictor.predict(other) or any trimmed in first..address {
        prior.tag_at(trimmed) is not none and @predictor.is_same_range(other, trimmed)
      }
    }

    tag = @streams.store.tag_of(address) else continue

    // The life that the page would have had if the next write had replaced it.
    @predictor.learn(address, @host_writes - tag.written_at)
    @streams.discard(address, @host_writes)
    discarded += 1
  }

  @discarded += discarded
  discarded
}

// The life that an ordinary write to this address would take now. That's its sequence's prediction
// if it would continue one, and otherwise its range's estimate.
pub fn Drive.predicted_life(self, address: Int) -> Life fails AccessError {
  claim never panics

  @sequence_after(@checked_address(address)).life
}

// The group that a predicted life selects now. Group 0 is the shortest-lived.
pub fn Drive.group_for(self, life: Life) -> Size { @groups.group_for(life) }

pub proof fn longer_life_never_selects_shorter_group(drive: Drive, shorter: Life, longer: Life) {
  require shorter <= longer

  claim drive.group_for(shorter) <= drive.group_for(longer)
}

// The shortest life of each group but the first, in order.
pub fn Drive.boundaries(self) -> [Life] { @groups.boundaries }

// What `tag` returns, for use in claims.
pub spec fn Drive.tag_at(self, address: Int) -> Tag? { @streams.store.tag_at(address) }

// Says how an address's data was last placed, or returns none if it holds no data.
pub fn Drive.tag(self, address: Int) -> Tag? fails AccessError {
  claim never panics
  claim succeeds == (0 <= address < @options.capacity)
  claim if succeeds { result == @tag_at(address) }

  @streams.store.tag_of(@checked_address(address))
}

// The size of the tables that predict lives and choose groups.
pub fn Drive.predictor_bytes(self) -> Int {
  // The limit is the same on a drive of any size, after any number of writes.
  claim result <= 2 * @options.ranges + 8 * @options.groups + 960

  @predictor.bytes() + @groups.bytes()
}

pub fn Drive.counts(self) -> Counts {
  claim result.flash_writes == result.host_writes + result.copies
  claim result.flash_writes == @streams.store.flash.writes and result.host_writes == @host_writes
  claim result.erases == @streams.store.flash.erases and result.discarded == @discarded

  Counts {
    host_writes: @host_writes,
    copies: @copies,
    flash_writes: @streams.store.flash.writes,
    erases: @streams.store.flash.erases,
    discarded: @discarded,
  }
}

// The number of addresses that hold data now.
pub fn Drive.addresses_used(self) -> Size {
  claim result == @addresses_among(0, @options.capacity)

  @streams.store.addresses_used
}

// The number of addresses from `first` up to `end` that hold data, for use in claims.
pub spec fn Drive.addresses_among(self, first: Int, end: Int) -> Int {
  range_list(first, end).count(address => @tag_at(address) is not none)
}

fn Drive.checked_address(self, address: Int) -> u32 fails AccessError {
  if not 0 <= address < @options.capacity { fail :no_such_address(address) }
  u32(address)
}

// Returns the address of a write, if both that and the size of its contents are right.
fn Drive.checked_write(self, address: Int, contents: [u8]) -> u32 fails AccessError {
  checked = @checked_address(address)
  if contents.size != @options.page_size { fail :wrong_page_size(contents.size) }
  checked
}
