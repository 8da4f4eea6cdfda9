// Runs a drive beside a single-stream twin, to measure what grouping saves.

import ./drive { AccessError, Drive }
import ./options { Options, OptionsError }
import ./report { Report }

pub type Comparison {
  // The drive that was asked for, which holds the data.
  pub readonly drive: Drive,
  // It has the same blocks and cleans by the same rule, but has one group and stores no data.
  single_stream: Drive,
}

pub fn Comparison.new(options: Options) -> Comparison fails OptionsError {
  Comparison {
    drive: Drive.new(options),
    single_stream: Drive.new(Options { ..options, page_size: 0, groups: 1, ranges: 1 }),
  }
}

// Writes one page to both drives. A write that fails changes neither.
pub fn Comparison.write(edit self, address: Int, contents: [u8]) fails AccessError {
  @drive.write(address, contents)
  @single_stream.write(address, [])
}

pub fn Comparison.report(self) -> Report {
  Report { grouped: @drive.counts(), single_stream: @single_stream.counts() }
}
