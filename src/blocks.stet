// Tracks each block as it goes from free to open to full, and chooses which one to clean.
//
// Full blocks are kept in queues, one for each count of dead pages. A block joins the back of a
// queue whenever it changes, so each queue's front is the block that has been still the longest.
// Choosing a victim compares only those fronts, however large the drive is.

import ./flash { Count }
import ./queues { Queues }

type Block {
  used_pages: u32 = 0,
  dead_pages: u32 = 0,
  // When the block filled, or last lost a page since then.
  changed_at: Size = 0,
}

pub type Blocks {
  pages_per_block: Count,
  states: List<Block>,
  full: Queues,
  // The block that was erased first is reused first, which spreads wear.
  free: Deque<Size>,
  // The block that each group is filling.
  open: List<Size?>,
  // The pages that can still be programmed, in free and open blocks.
  pub readonly room: Size,
}
  claim every state in @states { state.dead_pages <= state.used_pages <= @pages_per_block }
  claim @full.items == @states.size and @full.count == @pages_per_block + 1
  claim every block, state in @states {
    @full.queue_of(block)
      == if state.used_pages == @pages_per_block { Int(state.dead_pages) } else { none }
  }

pub fn Blocks.new(count: Count, pages_per_block: Count, groups: Count) -> Blocks {
  var free = Deque<Size>()
  for block in 0..count { free.push_back(block) }
  Blocks {
    pages_per_block,
    states: List.filled(count, Block {}),
    full: Queues.new(count, pages_per_block + 1),
    free,
    open: List.filled(groups, none),
    room: count * pages_per_block,
  }
}

// Returns the next page of a group's open block, and opens a free block if the group has none.
pub fn Blocks.allocate(edit self, group: Size, now: Size) -> Size {
  block = @open[group] else {
    @free.pop_front() else panic("the reserve leaves a block free")
  }

  edit state = @states[block]
  if state.used_pages == @pages_per_block { panic("a free or open block isn't full") }
  page = block * @pages_per_block + state.used_pages
  state.used_pages += 1
  @room -= 1
  if state.used_pages == @pages_per_block {
    @open[group] = none
    state.changed_at = now
    @full.push_back(state.dead_pages, block)
  } else {
    @open[group] = block
  }

  page
}

// Records that a page's address has been overwritten.
pub fn Blocks.mark_dead(edit self, page: Size, now: Size) {
  block = page / @pages_per_block
  edit state = @states[block]
  if state.dead_pages == state.used_pages { panic("only a live page can die") }
  state.dead_pages += 1
  if state.used_pages == @pages_per_block {
    state.changed_at = now
    @full.remove(block)
    @full.push_back(state.dead_pages, block)
  }
}

// Returns the full block that's most worth cleaning, or none if no full block has a dead page.
//
// A block with no live page costs nothing, so it goes first. Otherwise the emptiest block isn't
// always the best: if its pages are still dying, it will be cheaper later. Copies per page gained
// fall at a rate of 1 / (dead² × time between deaths), so the victim is the block with the highest
// dead² × time since its last change, which has the least to gain from waiting.
pub fn Blocks.victim(self, now: Size) -> Size? {
  claim if result is some(block) { block < @states.size and @is_reclaimable(block) }
  claim every block in 0..@states.size {
    if @is_reclaimable(block) { result is not none }
  }

  if @full.front(@pages_per_block) is some(block) { return block }

  var best: Size? = none, best_score = i128.min_value()
  for dead_pages in 1..@pages_per_block {
    invariant best is not none or best_score == i128.min_value()
    invariant every block, state in @states {
      if @is_reclaimable(block) and state.dead_pages < dead_pages { best is not none }
    }

    block = @full.front(dead_pages) else continue
    score = i128(dead_pages) * dead_pages * (now - @states[block].changed_at + 1)
    if score >= best_score { (best, best_score) = (block, score) }
  }

  best
}

// Frees a full block, once it has been erased.
pub fn Blocks.release(edit self, block: Size) {
  require block < @states.size, @states[block].used_pages == @pages_per_block

  @full.remove(block)
  @states[block] = Block {}
  @free.push_back(block)
  @room += @pages_per_block
}

// Whether a block is full, and cleaning it would gain a page.
pub spec fn Blocks.is_reclaimable(self, block: Int) -> Bool {
  @states.get(block) is some(state)
    and state.used_pages == @pages_per_block
    and state.dead_pages > 0
}
