import system { FakeLog, FakeStdout }

test "the demo prints the report that README.md shows" {
  set_time_limit(120s)
  var stdout = FakeStdout.new()
  code = with Console = edit stdout, Log = FakeLog.new() { main() }
  expect code == 0

  printed = stdout.out.utf8_lossy()
  (report, _) = printed.cut_text("\n\n")
  expect report == """
                   host writes   copies  flash writes  erases  amplification
    single stream      528,000  712,374     1,240,374  18,870           2.35
    by lifetime        528,000   86,047       614,047   9,089           1.16
    Grouping saved 626,327 copies (87.9%).
    """
}
