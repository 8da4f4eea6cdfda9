// Discards data that the host no longer needs.

part of drive

// Discards the data at `count` addresses, starting at `first`, and returns how many of them held
// any. It takes no time on the drive's clock. A trim that fails changes nothing.
pub fn Drive.trim(edit self, first: Int, count: Int) -> Size fails AccessError uses nothing {
  spec prior = old self
  spec capacity = prior.options.capacity

  claim never panics
  claim terminates
  claim if not 0 <= first < capacity {
    fails :no_such_address(first)
  } else if count < 0 {
    fails :negative_count(count)
  } else if first + count > capacity {
    fails :no_such_address(capacity)
  } else {
    succeeds
  }

  claim if fails { identical(self, prior) }

  // The run's data is gone, and every other address keeps its own.
  claim every address: Int {
    if succeeds and first <= address < first + count {
      @data_at(address) is none and @tag_at(address) is none
    } else {
      @data_at(address) == prior.data_at(address) and @tag_at(address) == prior.tag_at(address)
    }
  }

  claim if succeeds {
    result == prior.addresses_among(first, first + count)
      and @discarded == prior.discarded + result
      and @addresses_used() == prior.addresses_used() - result
  }

  // A trim isn't a write.
  claim @host_writes == prior.host_writes and @copies == prior.copies
  claim identical(@streams.store.flash, prior.streams.store.flash)
  claim identical(@groups, prior.groups) and @sequence == prior.sequence

  // Each discarded page teaches its life once, in rising order of address.
  claim Predictor.learn.calls.size == @discarded - prior.discarded
  claim before Predictor.learn(_, learned, lived) {
    first <= learned < first + count
      and prior.tag_at(learned)?.written_at == prior.host_writes - lived
      and every Predictor.learn(_, earlier, _) returned _ { earlier < learned }
  }

  // Only a range that held a discarded page has a new estimate.
  claim every address in 0..capacity {
    @predictor.predict(address) == prior.predictor.predict(address)
      or prior.range_holds_data(address, first, first + count)
  }

  start: Size = @checked_address(first)
  if count < 0 { fail :negative_count(count) }
  if count > @options.capacity - start { fail :no_such_address(@options.capacity) }

  var discarded: Size = 0
  for address in start..start + count {
    // Each discarded page frees one address.
    invariant @streams.store.addresses_used == prior.streams.store.addresses_used - discarded

    invariant every other in 0..capacity {
      @predictor.predict(other) == prior.predictor.predict(other)
        or prior.range_holds_data(other, first, address)
    }

    tag = @streams.store.tag_of(address) else continue

    // The life that the page would have had if the next write had replaced it.
    @predictor.learn(address, @host_writes - tag.written_at)
    @streams.discard(address, @host_writes)
    discarded += 1
  }

  @discarded += discarded
  discarded
}

// Whether the range of `address` holds any data at the addresses from `first` up to `end`.
spec fn Drive.range_holds_data(self, address: Int, first: Int, end: Int) -> Bool {
  any held in first..end {
    @tag_at(held) is not none and @predictor.is_same_range(address, held)
  }
}
