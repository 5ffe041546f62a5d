import system { FakeStdout }

test "a small run recovers every count" {
  var stdout = FakeStdout.new()
  with Console = edit stdout { run(2000, 30_000) }
  expect stdout.out.ends_with("all 2000 counts are exact\n")
}
