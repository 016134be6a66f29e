import system { FakeLog, FakeStdout }

test "the demo prints a path for each placed item" {
  set_time_limit(120s)

  var stdout = FakeStdout.new()
  code = with Console = edit stdout, Log = FakeLog.new() { main() }
  svg = stdout.out.utf8_lossy()
  expect code == 0 and svg.starts_with("<svg ")
  expect svg.count("<path ") >= answers.words().count()
}
