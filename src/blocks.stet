// Tracks each block as it goes from free to open to full, and chooses which one to clean.
//
// Full blocks are kept in queues, one for each count of dead pages. A block joins the back of a
// queue whenever it changes, so each queue's front is the block that has been still the longest.
// Choosing a victim compares only those fronts, however large the drive is.

import ./count { Count }
import ./flash { max_pages }
import ./queues { Queues }

pub data Block {
  used_pages: u32 = 0,
  dead_pages: u32 = 0,
  // When the block filled, or last lost a page since then.
  changed_at: Size = 0,
}

pub type Blocks {
  pub readonly pages_per_block: Count,
  pub readonly states: List<Block>,
  full: Queues,
  // The block that was erased first is reused first, which spreads wear.
  free: Deque<Size>,
  // The block that each group is filling.
  pub readonly open: List<Size?>,
  // The pages that can still be programmed, in free and open blocks.
  pub readonly room: Size,
  // The group that last opened each block.
  pub readonly owners: ProofOnly<List<Size>>,
}
  claim @states.size * @pages_per_block <= max_pages and 1 <= @open.size <= @states.size
  claim every state in @states { state.dead_pages <= state.used_pages <= @pages_per_block }
  claim @room + @states.sum(state => Int(state.used_pages)) == @states.size * @pages_per_block
  // Each full block is in the queue for its dead pages.
  claim @full.items == @states.size and @full.count == @pages_per_block + 1
  claim every block, state in @states {
    @full.queue_of(block)
      == if state.used_pages == @pages_per_block { Int(state.dead_pages) } else { none }
  }
  // Each unused block is in `free`, once.
  claim every block in @free.items() { block < @states.size and @states[block].used_pages == 0 }
  claim @free.items().all_distinct(block => block)
  claim @free.size == @states.count(state => state.used_pages == 0)
  // Each partly used block is open for its owner.
  claim @owners.size == @states.size
  claim every group, open in @open {
    if open is some(block) {
      block < @states.size
        and 0 < @states[block].used_pages < @pages_per_block
        and @owners[block] == group
    }
  }
  claim @open.count(open => open is not none)
    == @states.count(state => 0 < state.used_pages < @pages_per_block)

pub fn Blocks.new(count: Count, pages_per_block: Count, groups: Count) -> Blocks {
  require count * pages_per_block <= max_pages, groups <= count

  claim result.pages_per_block == pages_per_block and result.open.size == groups
  claim result.states.size == count and every state in result.states { state == Block {} }
  claim result.room == count * pages_per_block and result.live_pages() == 0

  Blocks {
    pages_per_block,
    states: List.filled(count, Block {}),
    full: Queues.new(count, pages_per_block + 1),
    free: Deque.of(List.filled_by(count, block => Size(block))),
    open: List.filled(groups, none),
    room: count * pages_per_block,
    owners: proof_only(List.filled(count, Size(0))),
  }
}

// The room that's kept for cleaning. It's enough for a victim's live pages, even if every other
// group has just opened a block.
pub fn Blocks.reserve(self) -> Int {
  claim never panics

  @open.size * @pages_per_block
}

// The other groups' open blocks can't hold this much room, so the rest is this group's, or is free.
pub fn Blocks.can_allocate(self, group: Size) -> Bool {
  group < @open.size and @room > i128(@open.size - 1) * @pages_per_block
}

// Returns the next page of a group's open block, and opens a free block if the group has none.
pub fn Blocks.allocate(edit self, group: Size, now: Size) -> Size {
  proved require @can_allocate(group)

  spec chosen = result / old @pages_per_block

  claim never panics
  claim chosen < @states.size
    and result == chosen * @pages_per_block + (old @states)[chosen].used_pages
  claim @room == old @room - 1 and @live_pages() == (old self).live_pages() + 1
  claim every block, state in @states {
    state.used_pages == (old @states)[block].used_pages + Int(block == chosen)
      and state.dead_pages == (old @states)[block].dead_pages
  }

  claim @owners[chosen] == group
  claim every block, state in old @states {
    state.used_pages == 0 or @owners[block] == (old @owners)[block]
  }

  proof if @open[group] is none { a_block_is_free(self, group) }
  block = @open[group] else {
    @free.pop_front() else panic("the reserve leaves a block free")
  }

  @owners = proof_only(@owners.with_item_at(block, group))
  edit state = @states[block]
  page = block * @pages_per_block + state.used_pages
  state.used_pages += 1
  @room -= 1
  if state.used_pages == @pages_per_block {
    @open[group] = none
    state.changed_at = now
    @full.push_back(state.dead_pages, block)
  } else {
    @open[group] = block
  }

  page
}

// Records that a page's address has been overwritten or trimmed.
pub fn Blocks.mark_dead(edit self, page: Size, now: Size) {
  proved require @states.get(page / @pages_per_block) is some(held)
    and held.dead_pages < held.used_pages

  claim never panics
  claim @live_pages() == (old self).live_pages() - 1
  claim every block, state in @states {
    state.used_pages == (old @states)[block].used_pages
      and state.dead_pages
        == (old @states)[block].dead_pages + Int(block == page / @pages_per_block)
  }

  block = page / @pages_per_block
  edit state = @states[block]
  state.dead_pages += 1
  if state.used_pages == @pages_per_block {
    state.changed_at = now
    @full.remove(block)
    @full.push_back(state.dead_pages, block)
  }
}

// Returns the full block that's most worth cleaning, or none if no full block has a dead page.
//
// A block with no live page costs nothing, so it goes first. Otherwise the emptiest block isn't
// always the best: if its pages are still dying, it will be cheaper later. Copies per page gained
// fall at a rate of 1 / (dead² × time between deaths), so the victim is the block with the highest
// dead² × time since its last change, which has the least to gain from waiting.
pub fn Blocks.victim(self, now: Size) -> Size? {
  claim never panics
  claim if result is some(block) { block < @states.size and @is_reclaimable(block) }
  claim every block in 0..@states.size {
    if @is_reclaimable(block) { result is not none }
  }

  if @full.front(@pages_per_block) is some(block) { return block }

  var best: Size? = none, best_score = i128.min_value()
  for dead_pages in 1..@pages_per_block {
    invariant best is not none or best_score == i128.min_value()
    invariant every block, state in @states {
      if @is_reclaimable(block) and state.dead_pages < dead_pages { best is not none }
    }

    block = @full.front(dead_pages) else continue
    score = i128(dead_pages) * dead_pages * (now - @states[block].changed_at + 1)
    if score >= best_score { (best, best_score) = (block, score) }
  }

  best
}

// Frees a full block, once it has been erased.
pub fn Blocks.release(edit self, block: Size) {
  require block < @states.size, @states[block].used_pages == @pages_per_block

  claim never panics
  claim @states == (old @states).with_item_at(block, Block {})
  claim @room == old @room + @pages_per_block
  claim @live_pages() == (old self).live_pages() - (old @states)[block].live_pages()

  @full.remove(block)
  @states[block] = Block {}
  @free.push_back(block)
  @room += @pages_per_block
}

// Whether a block is full, and cleaning it would gain a page.
pub spec fn Blocks.is_reclaimable(self, block: Int) -> Bool {
  @states.get(block) is some(state)
    and state.used_pages == @pages_per_block
    and state.dead_pages > 0
}

pub spec fn Blocks.is_allocated(self, page: Int) -> Bool {
  @states.get(page / @pages_per_block) is some(state) and page % @pages_per_block < state.used_pages
}

pub spec fn Block.live_pages(self) -> Int { @used_pages - @dead_pages }

pub spec fn Blocks.live_pages(self) -> Int { @states.sum(state => state.live_pages()) }

// Once more pages are dead than the open blocks could hold, one of them is in a full block.
pub proof fn a_block_is_reclaimable(blocks: Blocks) {
  require blocks.room + blocks.live_pages()
    <= (blocks.states.size - blocks.open.size) * blocks.pages_per_block

  claim any block in 0..blocks.states.size { blocks.is_reclaimable(block) }

  if every block in 0..blocks.states.size { not blocks.is_reclaimable(block) } {
    dead_pages_are_in_open_blocks(blocks.states, blocks.pages_per_block)
  }
}

proof fn a_block_is_free(blocks: Blocks, group: Size) {
  require group < blocks.open.size, blocks.open[group] is none
  require blocks.room > (blocks.open.size - 1) * blocks.pages_per_block

  claim blocks.free.size > 0

  prove blocks.open.count(open => open is not none) < blocks.open.size

  room_is_in_free_and_open_blocks(blocks.states, blocks.pages_per_block)
}

proof fn room_is_in_free_and_open_blocks(states: [Block], pages_per_block: Count) {
  spec free = states.count(state => state.used_pages == 0)
  spec open = states.count(state => 0 < state.used_pages < pages_per_block)

  claim states.sum(state => Int(state.used_pages)) >= (states.size - free - open) * pages_per_block

  if states.size > 0 {
    room_is_in_free_and_open_blocks(states[..states.size - 1], pages_per_block)
  }
}

proof fn dead_pages_are_in_open_blocks(states: [Block], pages_per_block: Count) {
  require every state in states {
    state.dead_pages == 0 or state.dead_pages <= state.used_pages < pages_per_block
  }

  spec open = states.count(state => 0 < state.used_pages < pages_per_block)

  claim states.sum(state => Int(state.used_pages)) - states.sum(state => state.live_pages())
    <= open * (pages_per_block - 1)

  if states.size > 0 {
    dead_pages_are_in_open_blocks(states[..states.size - 1], pages_per_block)
  }
}
