import system { FakeLog, FakeStdout }

test "the contest is served after a few reads, and survives a second crash" {
  set_time_limit(120s)
  var stdout = FakeStdout.new()
  code = with Console = edit stdout, Log = FakeLog.new() { main() }
  expect code == 0
  expect stdout.out.contains("Read \"print(42)\" after 27 reads in all.")
  expect stdout.out.contains("Read \"print('still here')\".")
}
