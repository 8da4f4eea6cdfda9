// A camera writes each clip to consecutive addresses, and later replaces all of it.

import flashstreams { Count, Drive, Options, Report }
import random
import ./helpers { large_capacity, large_comparison }

// Fills a drive, and then replaces 4,000 clips in no particular order.
fn replace_clips(clip_pages: Int, does_trim: Bool, capacity: Count = large_capacity) -> Report {
  var comparison = large_comparison(capacity), roll = 1
  for address in 0..capacity { comparison.write(address, []) }
  for _ in 0..4000 {
    roll = 75 * roll % 65_537
    first = clip_pages * (roll % (capacity / clip_pages))
    if does_trim { _ = comparison.trim(first, clip_pages) }
    for address in first..first + clip_pages { comparison.write(address, []) }
  }

  comparison.report()
}

test "clips that fill a block cost no copies, on either drive" {
  set_time_limit(120s)
  report = replace_clips(64, does_trim: each(false, true))
  for counts in [report.single_stream, report.grouped] {
    expect counts.host_writes == 270_336
    expect counts.copies == 0
  }
}

test "clips that nearly fill a block cost fewer copies than on a single stream" {
  set_time_limit(120s)
  report = replace_clips(50, does_trim: false)
  expect report.single_stream.copies == 170_094
  expect report.grouped.copies == 158_654
}

test "short clips can still cost more copies than on a single stream" {
  set_time_limit(120s)
  report = replace_clips(16, does_trim: false)
  expect report.single_stream.copies == 104_480
  expect report.grouped.copies == 123_056
}

// A sequence keeps its first page's prediction, but not its group. README.md gives this limit.
test "clips that fill a block are still copied if the boundaries move partway through them" {
  set_time_limit(120s)
  report = replace_clips(64, does_trim: false, capacity: 14_272)
  expect report.single_stream.copies == 0
  expect report.grouped.copies == 95_083
}

// Each of these block sizes divides the 64 writes between moves of the boundaries, so that no move
// comes partway through a block.
data Camera {
  block_exponent: Int where 0 <= it <= 4,
  blocks_per_clip: Int where 1 <= it <= 3,
  clips: Int where 1 <= it <= 20,
  groups: Int where 1 <= it <= 6,
  ranges: Int where 1 <= it <= 100,
}

test "clips of whole blocks are never copied, even on a full drive" (camera: Camera, seed: u32) {
  pages_per_block = 1 << camera.block_exponent
  clip_pages = camera.blocks_per_clip * pages_per_block
  options = Options {
    blocks: camera.clips * camera.blocks_per_clip + 2 * camera.groups,
    capacity: camera.clips * clip_pages,
    pages_per_block,
    page_size: 0,
    groups: camera.groups,
    ranges: camera.ranges,
  }

  var drive = Drive.new(options), rng = random.new(seed)
  for _ in 0..150 {
    if rng.chance(0.2) {
      _ = drive.trim(clip_pages * rng.below(camera.clips), clip_pages)
    }

    first = clip_pages * rng.below(camera.clips)
    for address in first..first + clip_pages { drive.write(address, []) }
  }

  expect drive.counts().erases > 0
  expect drive.counts().copies == 0
}
