import random

test "each group fills a block of its own, in order" {
  var blocks = Blocks.new(4, 2, 2), pages = List<Int>()
  for group in [0, 1, 0, 0, 1] { pages.push(blocks.allocate(group, 0)) }
  expect pages == [0, 2, 1, 4, 3] and blocks.room == 3
}

test "an open block, or one with no dead page, is never cleaned" {
  var blocks = Blocks.new(4, 2, 1)
  for _ in 0..3 { _ = blocks.allocate(0, 0) }
  blocks.mark_dead(2, 1)
  expect blocks.victim(2) is none
}

test "a block whose pages are still dying is left until they all have" {
  var blocks = Blocks.new(2, 4, 1)
  for _ in 0..8 { _ = blocks.allocate(0, 0) }
  blocks.mark_dead(0, 1)
  for page in 4..7 { blocks.mark_dead(page, 100) }
  expect blocks.victim(100) == 0
  blocks.mark_dead(7, 101)
  expect blocks.victim(101) == 1
}

// The plain version keeps no queues, and looks at every block.
data PlainBlock { used: Int = 0, dead: Int = 0, changed_at: Int = 0 }

fn PlainBlock.score(self, now: Int) -> Int {
  if @used < 4 { return 0 }
  if @dead == 4 { Int.max_value() } else { @dead * @dead * (now - @changed_at + 1) }
}

test "the queues find as good a victim as a search of every block" (seed: u32) {
  var rng = random.new(seed), blocks = Blocks.new(12, 4, 2)
  var plain = List.filled(12, PlainBlock {}), live = List<Size>()
  for now in 0..400 {
    if blocks.room > 4 and rng.chance(0.7) {
      page = blocks.allocate(rng.below(2), now)
      expect page % 4 == plain[page / 4].used
      plain[page / 4].used += 1
      plain[page / 4].changed_at = now
      live.push(page)
    } else if not live.is_empty() {
      page = live.swap_remove(rng.below(live.size))
      blocks.mark_dead(page, now)
      plain[page / 4].dead += 1
      plain[page / 4].changed_at = now
    }

    expect blocks.room == plain.sum(block => 4 - block.used)
    scores = plain.map(block => block.score(now))
    expect (blocks.victim(now) is none) == (scores.max() == 0)
    victim = blocks.victim(now) else continue
    expect scores.max() == scores[victim]
    if rng.chance(0.15) {
      blocks.release(victim)
      plain[victim] = PlainBlock {}
      live.retain(page => page / 4 != victim)
    }
  }
}
