import system { FakeLog, FakeStdout }

test "the two gliders meet and merge" {
  set_time_limit(120s)
  var stdout = FakeStdout.new()
  code = with Console = edit stdout, Log = FakeLog.new() { main() }
  expect code == 0
  expect stdout.out.utf8_lossy().contains("[0, 1] merged into 2")
}
