// Makes room, by moving a block's live pages to the groups that suit them now, and erasing it.

import ./flash { Tag }
import ./groups { Groups, group_among }
import ./life { Life }
import ./streams { Streams }

// Whether a page that was tagged `before` is rightly tagged `after`, once it's copied at time
// `now`.
pub spec fn is_regrouped(before: Tag?, after: Tag?, boundaries: [Life], now: Int) -> Bool {
  original = before else return false
  copied = after else return false
  age = now - original.written_at
  is_prediction_right = if age > original.predicted_life {
    copied.predicted_life > age
      and (copied.group > original.group or copied.group == boundaries.size)
  } else {
    copied.predicted_life == original.predicted_life
  }

  is_prediction_right
    and copied.written_at == original.written_at
    and copied.group == group_among(boundaries, copied.predicted_life)
}

// Cleans one full block, and returns the number of pages that it copied.
pub fn clean(edit streams: Streams, edit groups: Groups, now: Size) -> Size {
  spec before = old streams.store

  claim streams.store.flash.writes == old streams.store.flash.writes + result
  claim every address: Int {
    streams.store.data_at(address) == (old streams).store.data_at(address)
  }

  claim every address: Int {
    streams.store.is_unmoved(before, address)
      or (result > 0
        and is_regrouped(
          before.tag_at(address),
          streams.store.tag_at(address),
          groups.boundaries,
          now,
        ))
  }

  victim = streams.blocks.victim(now) else panic("the spare blocks leave a dead page to reclaim")
  pages_per_block = streams.store.flash.pages_per_block
  var copies: Size = 0
  for page in victim * pages_per_block..(victim + 1) * pages_per_block {
    invariant streams.store.flash.writes == old streams.store.flash.writes + copies

    // The pages that are done hold no live data, and can't gain any until they're erased.
    invariant streams.store.is_unused(victim * pages_per_block, page)
    invariant every done in victim * pages_per_block..(victim + 1) * pages_per_block {
      streams.store.flash.is_programmed(done)
    }

    invariant every address: Int {
      if before.page_at(address) is some(from) and victim * pages_per_block <= from < page {
        copies > 0
          and is_regrouped(
            before.tag_at(address),
            streams.store.tag_at(address),
            groups.boundaries,
            now,
          )
          and streams.store.page_at(address) is some(to)
          and not victim * pages_per_block <= to < (victim + 1) * pages_per_block
      } else {
        streams.store.is_unmoved(before, address)
      }
    }

    tag = streams.store.live_tag(page) else continue
    streams.relocate(groups.assign(tag.address, tag.written_at, groups.revised_life(tag, now)), now)
    copies += 1
  }

  streams.erase(victim)
  copies
}
