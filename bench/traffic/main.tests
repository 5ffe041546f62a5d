import system { FakeLog, FakeStdout }

test "a small run recovers every count" {
  unit = each(Unit.all)
  var stdout = FakeStdout.new()
  with Console = edit stdout, Log = FakeLog.new() { meter(unit, 2000, each(30_000, 140_000)) }
  expect stdout.out.starts_with("{unit}: 2000 exact counts")
}
