// Runs a drive beside a single-stream twin, to measure what grouping saves.

import ./drive { AccessError, Drive }
import ./options { Options, OptionsError }
import ./report { Report }

pub type Comparison {
  // The drive that was asked for, which holds the data.
  pub readonly drive: Drive,
  single_stream: Drive,
}
  claim @single_stream.options == single_stream_options(@drive.options)
  claim @single_stream.counts().host_writes == @drive.counts().host_writes

// The twin has the same blocks and cleans by the same rule, but has one group and stores no data.
fn single_stream_options(options: Options) -> Options {
  Options { ..options, page_size: 0, groups: 1, ranges: 1 }
}

pub fn Comparison.new(options: Options) -> Comparison fails OptionsError {
  Comparison { drive: Drive.new(options), single_stream: Drive.new(single_stream_options(options)) }
}

// Writes one page to both drives. A write that fails changes neither.
pub fn Comparison.write(edit self, address: Int, contents: [u8]) fails AccessError {
  claim succeeds
    == (0 <= address < @drive.options.capacity and contents.size == @drive.options.page_size)
  claim if fails { identical(self, old self) } else { @drive.data_at(address) == contents }
  claim if succeeds {
    @drive.counts().host_writes == (old @drive).counts().host_writes + 1
  }

  claim every other: Int {
    other == address or @drive.data_at(other) == (old @drive).data_at(other)
  }

  @drive.write(address, contents)
  @single_stream.write(address, [])
}

pub fn Comparison.report(self) -> Report {
  claim result.grouped == @drive.counts() and result.single_stream == @single_stream.counts()
  claim result.grouped.host_writes == result.single_stream.host_writes
  claim every counts in [result.grouped, result.single_stream] {
    counts.flash_writes == counts.host_writes + counts.copies
  }

  Report { grouped: @drive.counts(), single_stream: @single_stream.counts() }
}
