// What a write does, in the terms that the claims of write.stet use. None of this runs.

part of drive

// Whether the data and the counts are those of `prior` after one more write.
internal spec fn Drive.has_written(self, prior: Drive, address: Int, contents: [u8]) -> Bool {
  @host_writes == prior.host_writes + 1
    and @copies - prior.copies < @options.pages_per_block
    and @discarded == prior.discarded
    and @data_at(address) == contents
    and every other: Int { other == address or @data_at(other) == prior.data_at(other) }
}

// Whether a write has put its page in the group that `prediction` selects, and any other page that
// it moved in the group that suits it now. It may move the boundaries, and then copy its own page.
spec fn Drive.has_placed(self, prior: Drive, address: Int, prediction: Prediction) -> Bool {
  @tag_at(address) is some(tag)
    and tag.written_at == prior.host_writes
    and tag.predicted_life == prediction.life
    and tag.is_life_given == prediction.is_given
    and (tag.group == prior.group_for(tag.predicted_life)
      or (@copies > prior.copies and tag.group == @group_for(tag.predicted_life)))
    and every other: Int {
      other == address
        or @streams.store.is_unmoved(prior.streams.store, other)
        or is_regrouped(other, prior.streams.store, @streams.store, @boundaries(), @host_writes)
    }
}

// Whether an ordinary write has continued the sequence of `prior` if it should, and otherwise
// started one with its range's estimate. Either way, its page has that sequence's prediction.
spec fn Drive.has_sequenced(self, prior: Drive, address: Int) -> Bool {
  require 0 <= address < prior.options.capacity

  sequence = @sequence else return false
  if sequence.last_address != address { return false }
  if @tag_at(address)?.predicted_life != sequence.life { return false }

  if prior.sequence is some(earlier)
      and earlier.last_address == address - 1
      and earlier.pages < @options.pages_per_block {
    sequence.pages == earlier.pages + 1 and sequence.life == earlier.life
  } else {
    sequence.pages == 1 and sequence.life == prior.predictor.predict(address)
  }
}

// Whether a write has taught only how long the page that it replaced really lived. This settles
// every estimate without looking at a prediction, so a life that the host gives can't change one.
spec fn Drive.has_learned(self, prior: Drive, address: Int) -> Bool {
  replaced = prior.tag_at(address) else return identical(@predictor, prior.predictor)
  @predictor.has_learned(prior.predictor, address, prior.host_writes - replaced.written_at)
}
