import random
import /tests/helpers { filled_drive, tag_of }

// It has no more spare room than it must have, so it's cleaned often.
const crowded = Options { blocks: 14, capacity: 24, pages_per_block: 4, page_size: 0, groups: 4 }

// Where an address's data is, which callers can't see.
data Place { page: Size, tag: Tag }

fn Drive.places(self) -> List<Place> {
  List.filled_by(@options.capacity, address => {
    page = @streams.store.page_of(address) else panic("the drive is full")
    Place { page, tag: @streams.store.flash.tag(page) }
  })
}

test "each page that moves is counted, and goes up a group if it's overdue" (seed: u32) {
  var drive = filled_drive(crowded), rng = random.new(seed)
  for _ in 0..200 {
    (before, copies_before) = (drive.places(), drive.copies)
    written = min(rng.below(24), rng.below(24))
    drive.write(written, [])

    var moved = 0
    for address, place in drive.places() {
      // No block mixes groups.
      expect place.tag.group == drive.streams.store.flash.tag(place.page.round_down(4)).group
      if address == written or place == before[address] { continue }

      moved += 1
      (old_tag, tag) = (before[address].tag, place.tag)
      expect tag.written_at == old_tag.written_at
      expect tag.group == drive.boundaries().count(boundary => boundary <= tag.predicted_life)
      if drive.host_writes > old_tag.written_at + old_tag.predicted_life {
        expect tag.group >= min(old_tag.group + 1, 3)
        expect tag.written_at + tag.predicted_life > drive.host_writes
      } else {
        expect tag.predicted_life == old_tag.predicted_life
      }
    }

    // The page that was just written may have been copied too.
    expect moved <= drive.copies - copies_before <= moved + 1
  }
}

test "a copy keeps its given life, unless it has to lose it to go up a group" (seed: u32) {
  var drive = filled_drive(crowded), rng = random.new(seed)
  for _ in 0..200 {
    before = drive.places()
    written = min(rng.below(24), rng.below(24))
    drive.write_with_life(written, [], rng.between(1, 30))

    for address, place in drive.places() {
      if address == written or place == before[address] { continue }

      (old_tag, tag) = (before[address].tag, place.tag)
      age = drive.host_writes - old_tag.written_at
      lowest_group = if age > old_tag.predicted_life { min(old_tag.group + 1, 3) } else { 0 }
      expect tag.group >= lowest_group
      if not old_tag.is_life_given { continue }

      kept = Tag { ..old_tag, group: u32(drive.group_for(old_tag.predicted_life)) }
      if kept.group >= lowest_group {
        expect tag == kept
      } else {
        expect tag.predicted_life > age and not tag.is_life_given
      }
    }
  }
}

test "a trimmed page leaves its block just as an overwritten one does" (seed: u32) {
  var drive = filled_drive(crowded), rng = random.new(seed)
  for _ in 0..200 {
    address = rng.below(24)
    block = drive.places()[address].page / 4
    was_full = drive.streams.blocks.states[block].used_pages == 4
    var trimmed = copy drive
    expect trimmed.trim(address, 1) == 1
    drive.write(address, [])

    // Otherwise the write may have changed the block in another way, by adding to it or erasing it.
    if was_full and drive.counts().erases == trimmed.counts().erases {
      expect trimmed.streams.blocks.states[block] == drive.streams.blocks.states[block]
    }
  }
}

test "the predictor learns the life of each page that dies, and nothing else" (seed: u32) {
  life_chance = each(0.0, 0.5)
  var drive = Drive.new(Options { ..crowded, ranges: 5 }), rng = random.new(seed)
  var plain = Predictor.new(24, 5), written_at: List<Int?> = List.filled(24, none)
  for now in 0..200 {
    first = rng.below(24)
    end = min(first + rng.below(4), 24)
    _ = drive.trim(first, end - first)
    for address in first..end {
      if written_at[address].take() is some(born) { plain.learn(address, now - born) }
    }

    written = rng.below(24)
    if rng.chance(life_chance) {
      drive.write_with_life(written, [], rng.between(1, 100))
    } else {
      drive.write(written, [])
    }

    if written_at[written] is some(born) { plain.learn(written, now - born) }
    written_at[written] = now
    for address in 0..24 {
      expect drive.predictor.predict(address) == plain.predict(address)
    }
  }
}

test "each ordinary page takes the prediction of its sequence's first page" (seed: u32) {
  pages_per_block = each(1, 3, 4)
  blocks = 24 / pages_per_block + 8
  options = Options { ..crowded, blocks, pages_per_block, ranges: 5 }
  var drive = Drive.new(options), rng = random.new(seed), address = 0

  // The tags that the pages of the latest sequence were written with.
  var written = List<Tag>()
  for _ in 0..200 {
    var expected = List.filled_by(24, other => drive.predictor.predict(other))
    next = written.last().map(tag => Int(tag.address) + 1)
    has_room = written.size < pages_per_block
    for other in 0..24 {
      if has_room and next == other { expected[other] = written[0].predicted_life }
      expect drive.predicted_life(other) == expected[other]
    }

    target = if rng.chance(0.8) { (address + 1) % 24 } else { rng.below(24) }
    match rng.below(10) {
      0 => _ = drive.trim(rng.between(max(address - 3, 0), address), 1)
      1 => { expect drive.write(target, "x") fails :wrong_page_size(1) }
      2 => {
        expect drive.write_with_life(target, [], 0) fails :impossible_life(0)
      }
      3 => {
        address = target
        drive.write_with_life(address, [], rng.between(1, 100))
        written.clear()
      }
      else => {
        address = target
        if not (has_room and next == address) { written.clear() }
        drive.write(address, [])
        tag = tag_of(drive, address)
        expect tag.predicted_life == expected[address]
        written.push(tag)
      }
    }
  }
}
