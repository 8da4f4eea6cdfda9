// Doubly linked queues of numbered items. An item is in at most one queue, and can leave it from
// any position in constant time.

import ./count { Count }

type Link { previous: Size, next: Size }

// Which queue a node is in. Ranks rise from a queue's sentinel to its back.
spec data Position { queue: Int?, rank: Int }

pub type Queues {
  pub readonly items: Count,
  pub readonly count: Size,
  // A node for each item, followed by a sentinel for each queue, which closes that queue's ring.
  links: List<Link>,
  positions: ProofOnly<List<Position>>,
}
  claim @links.size == @items + @count and @positions.size == @links.size
  claim every node in @items..@links.size { @positions[node].queue == node - @items }
  claim every link in @links { link.previous < @links.size and link.next < @links.size }
  claim every position in @positions {
    position.rank >= 0 and if position.queue is some(queue) { 0 <= queue < @count }
  }
  // A queued node's neighbors are in its queue, and link back to it.
  claim every node, link in @links {
    if @positions[node].queue is some(queue) {
      @positions[link.next].queue == queue and @links[link.next].previous == node
    }
  }
  claim every node, link in @links {
    if @positions[node].queue is some(queue) {
      @positions[link.previous].queue == queue and @links[link.previous].next == node
    }
  }
  // So no items can form a ring of their own, where `front` would never find them.
  claim every item in 0..@items {
    @positions[item].queue is none or @positions[@links[item].previous].rank < @positions[item].rank
  }

// Makes `count` empty queues, for the items from 0 up to `items`.
pub fn Queues.new(items: Count, count: Size) -> Queues {
  claim result.items == items and result.count == count
  claim every item in 0..items { result.queue_of(item) is none }

  Queues {
    items,
    count,
    links: List.filled_by(items + count, node => Link { previous: node, next: node }),
    positions: proof_only(
      range_list(0, items + count).map(node => {
        Position { queue: if node < items { none } else { node - items }, rank: 0 }
      })
    ),
  }
}

pub spec fn Queues.queue_of(self, item: Int) -> Int? {
  if 0 <= item < @positions.size { @positions[item].queue } else { none }
}

// Returns the item that has been in a queue the longest, or none if it's empty.
pub fn Queues.front(self, queue: Size) -> Size? {
  proved require queue < @count

  claim if result is some(item) { item < @items and @queue_of(item) == queue }
  claim every item in 0..@items {
    if @queue_of(item) == queue { result is not none }
  } by {
    is_reachable(self, item, queue)
  }

  sentinel = @items + queue
  item = @links[sentinel].next
  if item == sentinel { none } else { item }
}

pub fn Queues.push_back(edit self, queue: Size, item: Size) {
  proved require queue < @count, item < @items, @queue_of(item) is none

  claim @queue_of(item) == queue
  claim every other in 0..@items {
    other == item or @queue_of(other) == (old self).queue_of(other)
  }

  sentinel = @items + queue
  last = @links[sentinel].previous
  @links[item] = Link { previous: last, next: sentinel }
  @links[last].next = item
  @links[sentinel].previous = item
  @positions =
    proof_only(@positions.with_item_at(item, Position { queue, rank: @positions[last].rank + 1 }))
}

pub fn Queues.remove(edit self, item: Size) {
  proved require item < @items, @queue_of(item) is not none

  claim @queue_of(item) is none
  claim every other in 0..@items {
    other == item or @queue_of(other) == (old self).queue_of(other)
  }

  Link { previous, next } = @links[item]
  @links[previous].next = next
  @links[next].previous = previous
  @positions = proof_only(@positions.with_item_at(item, Position { queue: none, rank: 0 }))
}

// Walking toward the front from any item ends at its queue's sentinel, so that ring isn't empty.
proof fn is_reachable(queues: Queues, item: Int, queue: Int) {
  require 0 <= item < queues.items, 0 <= queue < queues.count
  decreases queues.positions[item].rank

  claim if queues.queue_of(item) == queue {
    queues.links[queues.items + queue].next != queues.items + queue
  }

  previous = queues.links[item].previous
  if queues.queue_of(item) == queue and previous < queues.items {
    is_reachable(queues, previous, queue)
  }
}
