import system { FakeLog, FakeStdout }

// These numbers come from the closed forms: a catenary, and a sinh in each metal.
test "the demo prints the textbook answers" {
  var stdout = FakeStdout.new()
  code = with Console = edit stdout, Log = FakeLog.new() { main() }
  printed = stdout.out.utf8_lossy()
  expect code == 0
  expect printed.contains("tension is 97.89 N")
  expect printed.contains("At 4 m it's 3.111 m high")
    and printed.contains("At 8 m it's 4.678 m high")
  expect printed.contains("joint is at 64.7 °C")
}
