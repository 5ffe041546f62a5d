import system { FakeLog, FakeStdout }

test "a small run gets true ceilings" {
  (unit, spread) = (each(Unit.all), each(Spread.all))
  var stdout = FakeStdout.new()
  with Console = edit stdout, Log = FakeLog.new() { meter(unit, spread, 10_000, 30_000) }
  expect stdout.out.starts_with("{unit}, {spread}: 2000 true ceilings")
}
