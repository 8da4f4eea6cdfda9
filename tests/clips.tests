// A camera writes each clip to consecutive addresses, and later replaces all of it.

import flashstreams { Comparison, Options, Report }

// Fills a drive, and then replaces 4,000 clips in no particular order.
fn replace_clips(clip_pages: Int, does_trim: Bool) -> Report {
  var comparison = Comparison.new(Options { blocks: 256, capacity: 14_336, page_size: 0 }), roll = 1
  for address in 0..14_336 { comparison.write(address, []) }
  for _ in 0..4000 {
    roll = 75 * roll % 65_537
    first = clip_pages * (roll % (14_336 / clip_pages))
    if does_trim { _ = comparison.trim(first, clip_pages) }
    for address in first..first + clip_pages { comparison.write(address, []) }
  }

  comparison.report()
}

test "clips that fill a block cost no copies, on either drive" {
  set_time_limit(120s)
  report = replace_clips(64, does_trim: each(false, true))
  for counts in [report.single_stream, report.grouped] {
    expect counts.host_writes == 270_336
    expect counts.copies == 0
  }
}

test "clips that nearly fill a block cost fewer copies than on a single stream" {
  set_time_limit(120s)
  report = replace_clips(50, does_trim: false)
  expect report.single_stream.copies == 170_094
  expect report.grouped.copies < 170_094
}
