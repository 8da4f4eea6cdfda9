// The two kinds of write, and the steps that they share.

part of drive

// Writes one page, and cleans at most one block. A write that fails changes nothing.
pub fn Drive.write(edit self, address: Int, contents: [u8]) fails AccessError uses nothing {
  claim never panics except [count_one]
  claim terminates
  claim succeeds == (0 <= address < @options.capacity and contents.size == @options.page_size)
  claim if fails { identical(self, old self) }

  // The page is placed by the prediction that stood before it arrived.
  claim if succeeds {
    spec life = (old self).predicted_life(address)
    @has_written(old self, address, contents)
      and @has_placed(old self, address, Prediction { life, is_given: false })
      and @has_learned(old self, address)
  }

  claim if succeeds { @has_sequenced(old self, address) }

  checked = @checked_write(address, contents)
  sequence = @sequence_after(checked)
  @sequence = sequence
  @place(checked, contents, Prediction { life: sequence.life, is_given: false })
}

// Like `write`, but this one page takes `life` as its prediction, and it ends any sequence.
// Its copies keep that life, unless they've outlived it and it would stop them moving up a group.
pub fn Drive.write_with_life(edit self, address: Int, contents: [u8], life: Int) fails AccessError
    uses nothing {
  claim never panics except [count_one]
  claim terminates
  claim if not 0 <= address < @options.capacity {
    fails :no_such_address(address)
  } else if contents.size != @options.page_size {
    fails :wrong_page_size(contents.size)
  } else if not 1 <= life <= lasting {
    fails :impossible_life(life)
  } else {
    succeeds
  }

  claim if fails { identical(self, old self) }
  claim if succeeds {
    @has_written(old self, address, contents)
      and @has_placed(old self, address, Prediction { life, is_given: true })
      and @has_learned(old self, address)
      and @sequence is none
  }

  checked = @checked_write(address, contents)
  given = Life.of(life) else fail :impossible_life(life)
  @sequence = none
  @place(checked, contents, Prediction { life: given, is_given: true })
}

// Returns the address of a write, if both that and the size of its contents are right.
fn Drive.checked_write(self, address: Int, contents: [u8]) -> u32 fails AccessError {
  checked = @checked_address(address)
  if contents.size != @options.page_size { fail :wrong_page_size(contents.size) }
  checked
}

// The sequence that an ordinary write to this address would continue or start, with its page added.
fn Drive.sequence_after(self, address: u32) -> Sequence {
  proved require address < @options.capacity

  @sequence?.continued(address, @options.pages_per_block)
    else Sequence.new(address, @predictor.predict(address))
}

// Carries out a write of either kind, once it has been checked.
fn Drive.place(edit self, address: u32, contents: [u8], prediction: Prediction) {
  proved require address < @options.capacity, contents.size == @options.page_size

  claim never panics except [count_one]
  claim @has_written(old self, address, contents)
  claim @has_placed(old self, address, prediction)
  claim @has_learned(old self, address)

  // All that the predictor learns is how long the page that's being replaced really lived.
  claim Predictor.learn.calls.size == Int((old self).tag_at(address) is not none)
  claim before Predictor.learn(_, learned, lived) {
    learned == address and (old self).tag_at(address)?.written_at == old @host_writes - lived
  }

  // The boundaries move when README.md says that they do, and at no other time. Its 16 and 64 are
  // written out on purpose, so that a slip in the constants of schedule.stet fails this claim.
  claim if @host_writes % max(@options.capacity / 16, 64) == 0 {
    Groups.adapt.calls.size == 1
  } else {
    @boundaries() == (old self).boundaries()
  }

  @learn_from_overwrite(address)
  tag = @groups.assign(address, @host_writes, prediction)
  @streams.write(tag, contents)
  @host_writes += 1

  if is_time_to_adapt(@host_writes, @options.capacity) { @groups.adapt() }
  if needs_cleaning(@streams) { @copies += clean(edit @streams, edit @groups, @host_writes) }
}

// Teaches an address's range the life of the page that a write is about to replace, if it has one.
fn Drive.learn_from_overwrite(edit self, address: u32) {
  proved require address < @options.capacity

  claim @has_learned(old self, address)

  if @streams.store.tag_of(address) is some(replaced) {
    @predictor.learn(address, @host_writes - replaced.written_at)
  }
}
