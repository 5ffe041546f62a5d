import system { FakeLog, FakeStdout }

test "the demo shows exact counts, then intervals, and then an overflow" {
  var stdout = FakeStdout.new()
  code = with Console = edit stdout, Log = FakeLog.new() { main() }
  expect code == 0

  lines = stdout.out.utf8_lossy().lines()
  expect lines[1] == "  10000 of 10000 counts are exact."
  expect lines[2] == "  /page/1      10000"
  expect lines[8] == "  /page/1      9993 to 10009"
  expect lines[13] == "  The top layer overflowed, so some bounds are wide."
}
