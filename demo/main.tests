import system { FakeLog, FakeStdout }

// Runs the demo, and returns what it printed for each day.
fn printed_days() -> (Text, Text) {
  var stdout = FakeStdout.new()
  code = with Console = edit stdout, Log = FakeLog.new() { main() }
  expect code == 0

  printed = stdout.out.utf8_lossy()
  (first, second) = printed.cut_text("\nThe next day")
  (first, second else panic("there's a second day"))
}

test "the blackout costs the evening's quota and one prompt" {
  (printed, _) = printed_days()
  expect printed.lines().filter(line => line.starts_with("Refused")) == [
    "Refused, since quota 1 can't be met: the most it can get is 0.",
    "Refused, since the count is too large: the most that can fit is 4.",
  ]

  expect printed.lines().last() is some(line) and line.count(":") == 1 + 3
}

test "a limit that's too short is raised, and then so is the count" {
  (_, printed) = printed_days()
  expect printed.lines().filter(line => line.starts_with("Refused")) == [
    "Refused, since the longest silence is too short: it has to be at least 90.",
    "Refused, since the count is too small: it has to be at least 8.",
  ]

  expect printed.lines().last() is some(line) and line.count(":") == 1 + 8
}
