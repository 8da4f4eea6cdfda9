// Tracks each block as it goes from free to open to full, and chooses which one to clean.
//
// Full blocks are kept in doubly linked queues, one for each count of dead pages. A block joins the
// back of a queue whenever it changes, so each queue's front is the block that has been still the
// longest. Choosing a victim compares only those fronts, however large the drive is.

import ./flash { Count }

type Block {
  used_pages: u32 = 0,
  dead_pages: u32 = 0,
  // When the block filled, or last lost a page since then.
  changed_at: Size = 0,
  previous: Size,
  next: Size,
}

pub type Blocks {
  pages_per_block: Count,
  count: Count,
  // The real blocks, followed by a sentinel for each queue, which closes that queue's ring.
  nodes: List<Block>,
  // The block that was erased first is reused first, which spreads wear.
  free: Deque<Size>,
  // The block that each group is filling.
  open: List<Size?>,
  // The pages that can still be programmed, in free and open blocks.
  pub readonly room: Size,
}

pub fn Blocks.new(count: Count, pages_per_block: Count, groups: Count) -> Blocks {
  var free = Deque<Size>()
  for block in 0..count { free.push_back(block) }
  Blocks {
    pages_per_block,
    count,
    nodes: List.filled_by(count + pages_per_block + 1, at => Block { previous: at, next: at }),
    free,
    open: List.filled(groups, none),
    room: count * pages_per_block,
  }
}

// Returns the next page of a group's open block, and opens a free block if the group has none.
pub fn Blocks.allocate(edit self, group: Size, now: Size) -> Size {
  block = @open[group] else {
    @free.pop_front() else panic("the reserve leaves a block free")
  }

  page = block * @pages_per_block + @nodes[block].used_pages
  @nodes[block].used_pages += 1
  @room -= 1
  if @is_full(block) {
    @open[group] = none
    @enqueue(block, now)
  } else {
    @open[group] = block
  }

  page
}

// Records that a page's address has been overwritten.
pub fn Blocks.mark_dead(edit self, page: Size, now: Size) {
  block = page / @pages_per_block
  @nodes[block].dead_pages += 1
  if @is_full(block) {
    @unlink(block)
    @enqueue(block, now)
  }
}

// Returns the full block that's most worth cleaning, or none if no full block has a dead page.
//
// A block with no live page costs nothing, so it goes first. Otherwise the emptiest block isn't
// always the best: if its pages are still dying, it will be cheaper later. Copies per page gained
// fall at a rate of 1 / (dead² × time between deaths), so the victim is the block with the highest
// dead² × time since its last change, which has the least to gain from waiting.
pub fn Blocks.victim(self, now: Size) -> Size? {
  if @front(@pages_per_block) is some(block) { return block }

  var best: Size? = none, best_score = i128(0)
  for dead_pages in 1..@pages_per_block {
    block = @front(dead_pages) else continue
    score = i128(dead_pages) * dead_pages * (now - @nodes[block].changed_at + 1)
    if score >= best_score { (best, best_score) = (block, score) }
  }

  best
}

// Frees a full block, once it has been erased.
pub fn Blocks.release(edit self, block: Size) {
  require block < @count, @is_full(block)

  @unlink(block)
  @nodes[block] = Block { previous: block, next: block }
  @free.push_back(block)
  @room += @pages_per_block
}

fn Blocks.is_full(self, block: Size) -> Bool { @nodes[block].used_pages == @pages_per_block }

fn Blocks.front(self, dead_pages: Size) -> Size? {
  sentinel = @count + dead_pages
  block = @nodes[sentinel].next
  if block == sentinel { none } else { block }
}

fn Blocks.enqueue(edit self, block: Size, now: Size) {
  sentinel = @count + @nodes[block].dead_pages
  last = @nodes[sentinel].previous
  @nodes[block] = Block { ..@nodes[block], changed_at: now, previous: last, next: sentinel }
  @nodes[last].next = block
  @nodes[sentinel].previous = block
}

fn Blocks.unlink(edit self, block: Size) {
  Block { previous, next, .. } = @nodes[block]
  @nodes[previous].next = next
  @nodes[next].previous = previous
}
