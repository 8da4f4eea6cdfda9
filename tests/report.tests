// Checks the report as it's printed, since that's what a user reads.

import flashstreams { Counts, Report }

test "each figure is printed in its own row and column" {
  report = Report {
    single_stream: Counts { host_writes: 3000, copies: 5000, flash_writes: 8000, erases: 1100 },
    grouped: Counts { host_writes: 3000, copies: 400, flash_writes: 3400, erases: 27 },
  }

  expect "{report}" == """
                   host writes  copies  flash writes  erases  amplification
    single stream        3,000   5,000         8,000   1,100           2.67
    by lifetime          3,000     400         3,400      27           1.13
    Grouping saved 4,600 copies (92.0%).
    """
}

// Finds a figure as a reader would: in the row with this name, and ending under this heading.
fn figure(printed: Str, name: Str, heading: Str) -> Text {
  lines = printed.lines()
  row = lines.first_where(line => line.starts_with(name)) else panic("the row is missing")
  column = lines[0].find_bytes(heading) else panic("the column is missing")
  cell = row[..column + heading.size].words().last() else panic("the row is blank")
  cell.replace(",", "")
}

test "any counts can be read back from the table" (report: Report) {
  printed = "{report}"
  for (name, counts) in [("single stream", report.single_stream), ("by lifetime", report.grouped)] {
    expect figure(printed, name, "host writes").to_int() == counts.host_writes
    expect figure(printed, name, "copies").to_int() == counts.copies
    expect figure(printed, name, "flash writes").to_int() == counts.flash_writes
    expect figure(printed, name, "erases").to_int() == counts.erases
    expect (figure(printed, name, "amplification") == "-") == (counts.host_writes == 0)
  }
}

fn counts_with(copies: Size) -> Counts {
  Counts { host_writes: 1000, copies, flash_writes: 1000 + copies, erases: 0 }
}

test "amplification is 1 with no copies, and counts each copy as a write" {
  expect counts_with(0).write_amplification() == 1.0
  expect counts_with(1500).write_amplification() == 2.5
}

fn verdict(single_stream: Size, grouped: Size) -> Text? {
  report = Report { single_stream: counts_with(single_stream), grouped: counts_with(grouped) }
  text = "{report}"
  text.lines().last()
}

test verdict {
  2000, 500 => "Grouping saved 1,500 copies (75.0%)."
  200, 210  => "Grouping added 10 copies (5.0%)."
  1, 0      => "Grouping saved 1 copy (100.0%)."
  70, 70    => "Grouping made no difference to copying."
  0, 1      => "Grouping added 1 copy."
}
