import system { FakeLog, FakeStdout }

test "the two gliders meet and merge" {
  set_time_limit(120s)
  var stdout = FakeStdout.new()
  code = with Console = edit stdout, Log = FakeLog.new() { main() }
  expect code == 0
  printed = stdout.out.utf8_lossy()
  expect printed.contains("step 41: [0, 1] merged into 2")
  expect printed.contains("step 41: animals [0, 1] merged into 2")
  expect printed.contains("2 has ancestors [0, 1], and was last going")
}
