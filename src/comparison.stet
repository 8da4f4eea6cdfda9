// Runs a drive beside a single-stream twin, to measure what grouping saves.

import ./access_error { AccessError }
import ./counter { count_one }
import ./drive { Drive }
import ./life { lasting }
import ./options { Options, OptionsError }
import ./report { Report }

pub type Comparison {
  // The drive that was asked for, which holds the data.
  pub readonly drive: Drive,
  single_stream: Drive,
}
  // The twin has one group, on as much flash and for as many addresses.
  claim @single_stream.options.groups == 1
  claim @single_stream.options.blocks == @drive.options.blocks
  claim @single_stream.options.pages_per_block == @drive.options.pages_per_block
  claim @single_stream.options.capacity == @drive.options.capacity
  // It stores no data, and has no use for predictions.
  claim @single_stream.options.page_size == 0 and @single_stream.options.ranges == 1
  // It has had the same writes and trims, to the same addresses and in the same order.
  claim @single_stream.counts().host_writes == @drive.counts().host_writes
  claim @single_stream.counts().discarded == @drive.counts().discarded
  claim every address: Int {
    @single_stream.tag_at(address)?.written_at == @drive.tag_at(address)?.written_at
  }

pub fn Comparison.new(options: Options) -> Comparison fails OptionsError {
  claim never panics
  claim succeeds == options.is_workable()
  claim if succeeds { result.drive.options == options }
  claim if succeeds {
    result.drive.counts().flash_writes == 0 and result.single_stream.counts().flash_writes == 0
  }

  twin_options = Options { ..options, page_size: 0, groups: 1, ranges: 1 }
  Comparison { drive: Drive.new(options), single_stream: Drive.new(twin_options) }
}

// Writes one page to both drives. A write that fails changes neither.
pub fn Comparison.write(edit self, address: Int, contents: [u8]) fails AccessError {
  claim never panics except [count_one]
  claim terminates
  claim succeeds
    == (0 <= address < @drive.options.capacity and contents.size == @drive.options.page_size)
  claim if fails { identical(self, old self) }
  claim if succeeds { @drive.has_written(old @drive, address, contents) }

  @drive.write(address, contents)
  @single_stream.write(address, [])
}

// Like `write`, but the page takes `life` as its prediction, on both drives.
pub fn Comparison.write_with_life(edit self, address: Int, contents: [u8], life: Int)
    fails AccessError {
  claim never panics except [count_one]
  claim terminates
  claim if not 0 <= address < @drive.options.capacity {
    fails :no_such_address(address)
  } else if contents.size != @drive.options.page_size {
    fails :wrong_page_size(contents.size)
  } else if not 1 <= life <= lasting {
    fails :impossible_life(life)
  } else {
    succeeds
  }

  claim if fails { identical(self, old self) }
  claim if succeeds {
    @drive.has_written(old @drive, address, contents)
      and @drive.tag_at(address)?.predicted_life == life
      and @single_stream.tag_at(address)?.predicted_life == life
  }

  @drive.write_with_life(address, contents, life)
  @single_stream.write_with_life(address, [], life)
}

// Trims both drives, and returns how many addresses held data. A trim that fails changes neither.
pub fn Comparison.trim(edit self, first: Int, count: Int) -> Size fails AccessError {
  claim never panics
  claim terminates
  claim succeeds
    == (0 <= first < @drive.options.capacity and 0 <= count <= @drive.options.capacity - first)
  claim if fails {
    identical(self, old self)
  } else {
    result == (old @drive).addresses_among(first, first + count)
      and @drive.counts().discarded == (old @drive).counts().discarded + result
  }

  claim every address: Int {
    if succeeds and first <= address < first + count {
      @drive.data_at(address) is none
    } else {
      @drive.data_at(address) == (old @drive).data_at(address)
    }
  }

  prove @drive.addresses_among(first, first + count)
    == @single_stream.addresses_among(first, first + count)

  discarded = @drive.trim(first, count)
  _ = @single_stream.trim(first, count)
  discarded
}

pub fn Comparison.report(self) -> Report {
  claim result.grouped == @drive.counts() and result.single_stream == @single_stream.counts()
  claim result.grouped.host_writes == result.single_stream.host_writes
  claim result.grouped.discarded == result.single_stream.discarded
  claim every counts in [result.grouped, result.single_stream] {
    counts.flash_writes == counts.host_writes + counts.copies
  }

  Report { grouped: @drive.counts(), single_stream: @single_stream.counts() }
}
