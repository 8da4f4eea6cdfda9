import system { FakeLog, FakeStdout }

test "the demo prints the report that README.md shows" {
  set_time_limit(120s)
  var stdout = FakeStdout.new()
  code = with Console = edit stdout, Log = FakeLog.new() { main() }
  expect code == 0

  printed = stdout.out.utf8_lossy()
  (report, _) = printed.cut_text("\n\n")
  expect report == """
                   host writes   copies  flash writes  erases  amplification
    single stream      528,000  712,374     1,240,374  18,870           2.35
    by lifetime        528,000   73,392       601,392   8,891           1.14
    Grouping saved 638,982 copies (89.7%).
    """
}
