import system { FakeLog, FakeStdout }

test "the blackout costs the evening's quota and one prompt" {
  var stdout = FakeStdout.new()
  code = with Console = edit stdout, Log = FakeLog.new() { main() }
  expect code == 0

  printed = stdout.out.utf8_lossy()
  expect printed.lines().filter(line => line.starts_with("Refused")) == [
    "Refused, since quota 1 can't be met: the most it can get is 0.",
    "Refused, since the count is too large: the most that can fit is 4.",
  ]

  expect printed.lines().last() is some(line) and line.count(":") == 1 + 3
}
