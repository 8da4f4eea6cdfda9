import system { FakeLog, FakeStdout }

test "the demo prints the report that README.md shows" {
  set_time_limit(120s)
  var stdout = FakeStdout.new()
  code = with Console = edit stdout, Log = FakeLog.new() { main() }
  expect code == 0
  expect stdout.out.utf8_lossy().contains("Grouping saved 638,982 copies (89.7%).")
}
