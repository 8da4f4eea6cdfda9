// Makes room, by moving a block's live pages to the groups that suit them now, and erasing it.

import ./blocks { a_block_is_reclaimable }
import ./counter { count_one }
import ./groups { Groups, group_among }
import ./life { Life }
import ./store { Store }
import ./streams { Streams }

// A write uses one page and cleaning gains at least one, so cleaning starts with a full reserve.
pub fn needs_cleaning(streams: Streams) -> Bool { streams.blocks.room <= streams.blocks.reserve() }

// Cleans one full block, and returns the number of pages that it copied.
pub fn clean(edit streams: Streams, edit groups: Groups, now: Size) -> Size {
  spec before = old streams
  spec reserve = before.blocks.reserve()

  proved require groups.boundaries.size + 1 == streams.blocks.open.size
  proved require streams.blocks.room == reserve
  proved require streams.blocks.live_pages() + 2 * reserve <= streams.store.flash.tags.size

  claim never panics except [count_one]
  claim result < streams.blocks.pages_per_block and streams.blocks.room > reserve
  claim streams.unmarked_pages() <= before.unmarked_pages()
  claim streams.store.flash.writes == before.store.flash.writes + result
  claim every address: Int {
    streams.store.data_at(address) == before.store.data_at(address)
  }

  claim every address: Int {
    streams.store.is_unmoved(before.store, address)
      or (result > 0 and is_regrouped(address, before.store, streams.store, groups.boundaries, now))
  }

  proof a_block_is_reclaimable(streams.blocks)
  victim = streams.blocks.victim(now) else panic("the spare blocks leave a dead page to reclaim")
  pages_per_block = streams.store.flash.pages_per_block
  (start, end) = (victim * pages_per_block, (victim + 1) * pages_per_block)
  var copies: Size = 0
  for page in start..end {
    invariant streams.store.flash.writes == before.store.flash.writes + copies
    invariant streams.blocks.room == reserve - copies
    invariant streams.unmarked_pages() == before.unmarked_pages() + copies

    // No copy changes what any address reads.
    invariant every address: Int {
      streams.store.data_at(address) == before.store.data_at(address)
    }

    // Each copy takes an address out of the victim, which had less than a block of them.
    invariant streams.store.addresses_in(victim) == before.store.addresses_in(victim) - copies

    // The victim stays full, so no copy can land in it.
    invariant streams.blocks.states[victim].used_pages == pages_per_block
    invariant streams.blocks.states[victim].dead_pages == before.blocks.states[victim].dead_pages
    invariant every held in start..end { streams.store.flash.is_programmed(held) }

    // The data of the pages that are done has left the victim, and nothing else has moved.
    invariant streams.store.is_unused(start, page)
    invariant every address: Int {
      if before.store.is_within(address, start, page) {
        copies > 0
          and not streams.store.is_within(address, start, end)
          and is_regrouped(address, before.store, streams.store, groups.boundaries, now)
      } else {
        streams.store.is_unmoved(before.store, address)
      }
    }

    tag = streams.store.live_tag(page) else continue
    prediction = groups.revised_prediction(tag, now)
    streams.relocate(groups.assign(tag.address, tag.written_at, prediction), now)
    copies += 1
  }

  streams.erase(victim)
  copies
}

// Whether an address has the tag that it should, if its page was copied at time `now`.
pub spec fn is_regrouped(
  address: Int,
  before: Store,
  after: Store,
  boundaries: [Life],
  now: Int,
) -> Bool {
  original = before.tag_at(address) else return false
  copied = after.tag_at(address) else return false
  age = now - original.written_at
  is_overdue = age > original.predicted_life
  keeps_prediction = copied.predicted_life == original.predicted_life
    and copied.is_life_given == original.is_life_given

  // Every copy keeps its time of writing, and goes to the group that its prediction selects.
  is_placed = copied.written_at == original.written_at
    and copied.group == group_among(boundaries, copied.predicted_life)

  selected = group_among(boundaries, original.predicted_life)
  has_right_prediction = if not is_overdue {
    // A page that hasn't outlived its prediction keeps it.
    keeps_prediction
  } else if original.is_life_given and is_move_up(original.group, selected, boundaries) {
    // An overdue page keeps a life that the host gave, if that life moves it up anyway.
    keeps_prediction
  } else {
    // Any other overdue page moves up, with a prediction of the drive's own that's beyond its age.
    is_move_up(original.group, copied.group, boundaries)
      and copied.predicted_life > age
      and not copied.is_life_given
  }

  is_placed and has_right_prediction
}

// Whether group `to` is longer-lived than `from`, or is the last, which has none above it.
spec fn is_move_up(from: Int, to: Int, boundaries: [Life]) -> Bool {
  to > from or to == boundaries.size
}
