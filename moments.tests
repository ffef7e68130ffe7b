import ./tests/model { span }

fn total(plan: Plan) -> Text { plan.schedules().total().decimal() }

test "a gap reaches across closed time" {
  plan = Plan { windows: [span(0, 3), span(4, 6)], count: 2, gap: 4 }
  expect total(plan) == "3"
  expect plan.schedules().get(Nat.zero()) == [0, 4]
  expect plan.schedules().get(Nat.from_u64(2)) == [1, 5]
}

test "a count of 0 has one schedule, even with no windows" {
  expect Plan { windows: [], count: 0, gap: 1 }.schedules().get(Nat.zero()) == []
}

test "ticks and gaps can be as large as an Int" {
  always = span(Int.min_value(), Int.max_value())
  expect total(Plan { windows: [always], count: 1, gap: 1 }) == "18446744073709551615"

  three = Plan { windows: [always], count: 3, gap: Int.max_value() }
  expect total(three) == "1"
  expect three.schedules().get(Nat.zero()) == [Int.min_value(), -1, Int.max_value() - 1]
}
