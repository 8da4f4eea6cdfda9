// What a drive has done, and how that compares with a single-stream drive.

import unicode

pub data Counts {
  host_writes: Size,
  // Live pages that cleaning moved out of a block before erasing it.
  copies: Size,
  // Pages programmed, as counted by the flash itself.
  flash_writes: Size,
  erases: Size,
  // Pages whose data trims have discarded.
  discarded: Size = 0,
}

// Flash writes for each host write, or none before the first.
pub fn Counts.write_amplification(self) -> F64? {
  if @host_writes == 0 { none } else { F64(@flash_writes) / F64(@host_writes) }
}

// What the same writes cost with and without grouping. It prints as a table.
pub data Report { grouped: Counts, single_stream: Counts }

// This is negative if grouping made things worse.
pub fn Report.copies_saved(self) -> Int { @single_stream.copies - @grouped.copies }

pub Report is Shown {
  fn text(self) -> Text {
    rows: List<List<Text>> = [
      ["", "host writes", "copies", "flash writes", "erases", "amplification"],
      table_row("single stream", @single_stream),
      table_row("by lifetime", @grouped),
    ]

    columns = unicode.format_table(rows, [:left, :right, :right, :right, :right, :right])
    var text = columns + @verdict()
    if @grouped.discarded > 0 {
      text.add("\nTrims discarded {@grouped.discarded.with_noun("page")}.")
    }

    text
  }
}

fn table_row(name: Str, counts: Counts) -> List<Text> {
  [
    name,
    counts.host_writes.with_commas(),
    counts.copies.with_commas(),
    counts.flash_writes.with_commas(),
    counts.erases.with_commas(),
    counts.write_amplification().map(ratio => ratio.to_fixed(2)) else "-",
  ]
}

fn Report.verdict(self) -> Text {
  saved = @copies_saved()
  if saved == 0 { return "Grouping made no difference to copying." }

  verb = if saved > 0 { "saved" } else { "added" }
  noun = if saved.abs() == 1 { "copy" } else { "copies" }
  change = "Grouping {verb} {saved.abs().with_commas()} {noun}"
  if @single_stream.copies == 0 { return "{change}." }

  percent = 100.0 * F64(saved.abs()) / F64(@single_stream.copies)
  "{change} ({percent.to_fixed(1)}%)."
}
