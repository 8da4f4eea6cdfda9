// Makes room, by moving a block's live pages to the groups that suit them now, and erasing it.

import ./groups { Groups }
import ./streams { Streams }

// Cleans one full block, and returns the number of pages that it copied.
pub fn clean(edit streams: Streams, edit groups: Groups, now: Size) -> Size {
  claim streams.store.flash.writes == old streams.store.flash.writes + result
  claim every address: Int {
    streams.store.data_at(address) == (old streams).store.data_at(address)
  }

  victim = streams.blocks.victim(now) else panic("the spare blocks leave a dead page to reclaim")
  pages_per_block = streams.store.flash.pages_per_block
  var copies: Size = 0
  for page in victim * pages_per_block..(victim + 1) * pages_per_block {
    invariant streams.store.flash.writes == old streams.store.flash.writes + copies

    // The pages that are done hold no live data, and can't gain any until they're erased.
    invariant streams.store.is_unused(victim * pages_per_block, page)
    invariant every done in victim * pages_per_block..page {
      streams.store.flash.is_programmed(done)
    }

    tag = streams.store.live_tag(page) else continue
    streams.relocate(groups.assign(tag.address, tag.written_at, groups.revised_life(tag, now)), now)
    copies += 1
  }

  streams.erase(victim)
  copies
}
