fn Groups.record_many(edit self, life: Life, pages: Int) {
  for _ in 0..pages { @record(life) }
}

test "a life on a boundary belongs to the longer-lived group" {
  groups = Groups { boundaries: [10, 10, 500] }
  expect [1, 9, 10, 499, 500, lasting].map(life => groups.group_for(life)) == [0, 0, 2, 2, 3, 3]
}

test "a flood of one life takes only one group" {
  var groups = Groups.new(4)
  for (life, pages) in [(100, 900), (5000, 70), (200_000, 20), (lasting, 10)] {
    groups.record_many(life, pages)
  }

  groups.adapt()
  expect groups.boundaries == [128, 6144, 262_144]
}

test "a flood of a long life takes only one group too" {
  var groups = Groups.new(4)
  for (life, pages) in [(100, 10), (5000, 20), (200_000, 70), (lasting, 900)] {
    groups.record_many(life, pages)
  }

  groups.adapt()
  expect groups.boundaries == [128, 6144, 262_144]
}

test "a flood doesn't take in the shorter lives, even when groups are scarce" {
  var groups = Groups.new(2)
  for (life, pages) in [(100, 100), (5000, 890), (200_000, 10)] { groups.record_many(life, pages) }
  groups.adapt()
  expect groups.boundaries == [128]
}

type Exponent = Int where 0 <= it <= 60

// From 2 to 512 pages that were given one life. Powers of two make floods common.
data Burst { life_exponent: Exponent, pages_exponent: Int where 1 <= it <= 9 }

fn Burst.life(self) -> Life { 1 << @life_exponent }
fn Burst.pages(self) -> Int { 1 << @pages_exponent }

fn adapted_to(bursts: [Burst], count: Count) -> Groups {
  var groups = Groups.new(count)
  for burst in bursts { groups.record_many(burst.life(), burst.pages()) }
  groups.adapt()
  groups
}

test "no group goes unused while another mixes lives" (bursts: List<Burst>) {
  count = each(2, 3, 6, 20)
  groups = adapted_to(bursts, count)
  lives = Set.of(bursts.map(burst => burst.life()))
  used = Set.of(bursts.map(burst => groups.group_for(burst.life())))
  expect used.size == min(lives.size, count)
}

// How many more pages are on one side of a boundary than on the other.
fn imbalance(bursts: [Burst], boundary: Life) -> Int {
  bursts.sum(burst => if burst.life() < boundary { burst.pages() } else { -burst.pages() }).abs()
}

test "two groups share the pages as evenly as any boundary could" (bursts: List<Burst>) {
  chosen = imbalance(bursts, adapted_to(bursts, 2).boundaries[0])
  for burst in bursts { expect chosen <= imbalance(bursts, burst.life()) }
}

test "the boundaries forget lives that are no longer seen" {
  var groups = Groups.new(2)
  groups.record_many(100, 1000)
  groups.adapt()
  expect groups.boundaries == [128]

  for _ in 0..20 {
    groups.record_many(5000, 60)
    groups.record_many(200_000, 40)
    groups.adapt()
  }

  expect groups.boundaries == [6144]
}

test "an extended life is twice the age, or the next group's shortest" {
  groups = Groups { boundaries: [10, 500] }
  expect groups.extended_life(0, 3) == 10
  expect groups.extended_life(0, 300) == 600
  expect groups.extended_life(2, 600) == 1200
}

test "a page in the last group stays there, though the boundaries have passed it" {
  groups = Groups { boundaries: [10, 500] }
  expect groups.group_for(groups.extended_life(2, 3)) == 2
}

test "a given life is replaced only if it would hold an overdue page back" {
  (group, life, age, revised, is_given) = each(
    (1, 100, 100, 100, true),   // It isn't overdue yet.
    (2, 100, 100, 100, true),   // Nor is this one, which goes down a group.
    (0, 100, 101, 100, true),   // Its life selects a longer-lived group anyway.
    (2, 500, 501, 500, true),   // There's no longer-lived group.
    (1, 100, 101, 500, false),  // Its life would leave it where it is.
    (2, 100, 101, 500, false),  // Its life would take it down a group.
  )

  tag = Tag {
    address: 0,
    group: u32(group),
    written_at: 0,
    predicted_life: life,
    is_life_given: true,
  }

  groups = Groups { boundaries: [10, 500] }
  expect groups.revised_prediction(tag, age) == Prediction { life: revised, is_given }
}

test "a longer life never selects a shorter-lived group" (seen: List<Life>, a: Life, b: Life) {
  var groups = Groups.new(each(1, 2, 6, 200))
  for life in seen {
    groups.record_many(life, 4)
    groups.adapt()
    expect groups.boundaries.is_sorted()
    expect groups.group_for(min(a, b)) <= groups.group_for(max(a, b))
    expect groups.group_for(lasting) == groups.boundaries.size
  }
}
