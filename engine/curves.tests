// Builds the curve for some prompts in one window that starts at 0.
fn one_window(edit curves: Curves, size: Int, count: Int, deadlines: [Deadline] = []) -> Curve? {
  end = curves.finished(size)
  var curve = curves.extend_closed(end, 0)
  for _ in 0..count { curve = curves.extend_open(none, 0, size, curve, deadlines) }
  curve
}

fn ways_in_one_window(size: Int, count: Int, gap: Int) -> Text {
  var curves = Curves(gap)
  curve = one_window(edit curves, size, count)
  curves.total(curve).decimal()
}

// Each answer is the binomial coefficient C(size - (count - 1) * (gap - 1), count).
test ways_in_one_window {
  10, 0, 3             => "1"
  10, 1, 3             => "10"
  10, 3, 3             => "20"
  10, 4, 3             => "1"
  10, 5, 3             => "0"
  52, 5, 1             => "2598960"
  100, 50, 1           => "100891344545564193334812497256"
  1_000_000_009, 2, 10 => "499999999500000000"
}

test "schedules are numbered from the last to the first" {
  var curves = Curves(3)
  curve = one_window(edit curves, 5, 2) else panic("two prompts fit")
  expect curves.schedule(curve, 2, Integer.from_int(0)) == [1, 4]
  expect curves.schedule(curve, 2, Integer.from_int(1)) == [0, 4]
  expect curves.schedule(curve, 2, Integer.from_int(2)) == [0, 3]
}

test "a longer window takes no more pieces" {
  var short = Curves(7), long = Curves(7)
  _ = one_window(edit short, 100, 5)
  _ = one_window(edit long, 1_000_000_000_000, 5)
  expect long.pieces.size == short.pieces.size
}

test "a prompt with a deadline is followed in time, and isn't the last" {
  var curves = Curves(2)
  curve = one_window(edit curves, 6, 2, [Deadline { end: 4, wait: 3 }]) else panic("two fit")
  expect curves.total(curve) == Integer.from_int(4)

  listed = List.filled_by(4, later => curves.schedule(curve, 2, Integer.from_int(later)))
  expect listed == [[3, 5], [2, 5], [2, 4], [1, 4]]
}

test "a deadline that comes within the gap leaves no curve" {
  var curves = Curves(3)
  expect one_window(edit curves, 9, 2, [Deadline { end: 7, wait: each(1, 2) }]) is none
}
