import sim
import tasks
import ./tests/calendar { exact_quotas }
import ./tests/helpers { plain_day, total }
import ./tests/model { span }

test "a gap reaches across closed time" {
  plan = Plan { windows: [span(0, 3), span(4, 6)], count: 2, gap: 4 }
  expect total(plan) == "3"
  expect plan.schedules().get(Nat.zero()) == [0, 4]
  expect plan.schedules().get(Nat.from_u64(2)) == [1, 5]
}

test "a count of 0 has one schedule, even with no windows" {
  expect Plan { windows: [], count: 0, gap: 1 }.schedules().get(Nat.zero()) == []
}

test "a window can cross midnight" {
  plan = Plan { windows: [span(1320, 1560)], count: 3, gap: 60 }
  expect total(plan) == "295240"
  expect plan.schedules().get(Nat.zero()) == [1320, 1380, 1440]
  expect plan.schedules().get(Nat.from_u64(295_239)) == [1439, 1499, 1559]
}

test "ticks and gaps can be as large as an Int" {
  always = span(Int.min_value(), Int.max_value())
  expect total(Plan { windows: [always], count: 1, gap: 1 }) == "18446744073709551615"

  three = Plan { windows: [always], count: 3, gap: Int.max_value() }
  expect total(three) == "1"
  expect three.schedules().get(Nat.zero()) == [Int.min_value(), -1, Int.max_value() - 1]
}

// Pearson's statistic for 300 draws per schedule, if all the schedules are equally likely.
fn chi_squared(schedule_count: Int, draw: fn() -> List<Int>) -> F64 {
  var hits = Map<List<Int>, Int>()
  for _ in 0..300 * schedule_count { hits.increment(draw()) }
  expect hits.size == schedule_count
  F64(hits.values().sum(count => (count - 300) * (count - 300))) / 300.0
}

// Picking one time after another would be far from uniform here, since an early first prompt has
// many more ways to go on than a late one.
test "each schedule is drawn about as often as any other" {
  plan = Plan { windows: [span(0, 5), span(7, 9)], count: 3, gap: 2 }
  expect total(plan) == "13"

  // With 12 degrees of freedom, a fair draw exceeds 51 less than once in a million runs.
  schedules = plan.schedules()
  var rng = random.new(1)
  expect chi_squared(13, () => schedules.draw_seeded(edit rng)) < 51.0
  expect chi_squared(13, () => plan.draw()) < 51.0
}

test "each way to finish a schedule is redrawn about as often as any other" {
  plan = Plan { windows: [span(-9, 5), span(7, 9)], count: 4, gap: 2 }
  expect total(plan, [-5], 0) == "13"
  expect chi_squared(13, () => plan.redraw([-5], 0)) < 51.0
}

test "a seed repeats its draw, and another seed doesn't" {
  schedules = Plan { windows: [span(0, 86_400_000)], count: 5, gap: 3_600_000 }.schedules()
  var first = random.new(7), again = random.new(7), other = random.new(8)
  times = schedules.draw_seeded(edit first)
  expect schedules.draw_seeded(edit again) == times
  expect schedules.draw_seeded(edit other) != times
}

test "a seed draws the same day in every version of the package" {
  plan = Plan {
    windows: [span(450, 720), span(780, 1320)],
    count: 5,
    gap: 60,
    quotas: [Quota { part: span(0, 720), at_least: 1, at_most: 2 }],
    longest_silence: 240,
  }

  var rng = random.new(1)
  expect plan.schedules().draw_seeded(edit rng) == [580, 684, 955, 1087, 1285]
}

test "a count that can't fit is refused, with the largest that can" {
  plan = Plan { windows: [span(0, 61), span(100, 121)], count: 4, gap: 60 }
  expect plan.draw() fails :too_many(3)
  expect Plan { ..plan, count: 3 }.draw() == [0, 60, 120]
  expect Plan { ..plan, windows: [] }.draw() fails :too_many(0)
  expect "{Refusal.too_many(3)}" == "the count is too large: the most that can fit is 3"
}

test "a huge count is refused at once" {
  plan = Plan { windows: [span(Int.min_value(), Int.max_value())], count: Int.max_value(), gap: 4 }
  expect plan.draw() fails :too_many(4_611_686_018_427_387_904)
}

test "a quota bounds the prompts in its part" {
  day = Plan { windows: [span(0, 6)], count: 3, gap: 1 }
  expect total(Plan { ..day, quotas: [Quota { part: span(0, 2), at_least: 1 }] }) == "16"
  expect total(Plan { ..day, quotas: [Quota { part: span(0, 2), at_most: 0 }] }) == "4"
  expect Plan { ..day, quotas: [Quota { part: span(0, 5), at_most: 1 }] }.draw() fails :too_many(2)
}

test "a quota whose part is empty, or outside the windows, can only get no prompts" {
  part = each(span(700, 700), span(1400, 1440))
  expect total(Plan { ..plain_day(), quotas: exact_quotas([part], 0) }) == "658863150120"
  expect Plan { ..plain_day(), quotas: exact_quotas([part], 1) }.draw() fails :quota_unmet(0, 0)
}

test "quotas that need more than the count are refused, with the smallest count" {
  quotas = [Quota { part: span(0, 5), at_least: 2 }, Quota { part: span(4, 9), at_least: 2 }]
  expect Plan { windows: [span(0, 9)], count: 1, gap: 1, quotas }.draw() fails :too_few(3)
  expect "{Refusal.too_few(3)}" == "the count is too small: it has to be at least 3"
}

test "a quota that no count can meet is named" {
  quotas = [Quota { part: span(0, 5), at_least: 1 }, Quota { part: span(5, 9), at_least: 3 }]
  expect Plan { windows: [span(0, 9)], count: 4, gap: 2, quotas }.draw() fails :quota_unmet(1, 2)
}

test "quotas that contradict each other are refused at once, however much room there is" {
  quotas = [Quota { part: span(10, 50), at_most: 1 }, Quota { part: span(20, 40), at_least: 2 }]
  plan = Plan { windows: [span(Int.min_value(), 99)], count: Int.max_value(), gap: 1, quotas }
  expect plan.draw() fails :quota_unmet(1, 1)
}

// Each quota only binds once the one before it in time has, and they're listed the other way round.
test "a long chain of quotas isn't mistaken for a contradiction" {
  quotas = List.filled_by(12, i => Quota { part: span(110 - 10 * i, 120 - 10 * i), at_most: 1 })
  expect Plan { windows: [span(0, 120)], count: 99, gap: 1, quotas }.draw() fails :too_many(12)
}

test "a redraw keeps the gap from the latest prompt, in whatever order they're given" {
  plan = Plan { windows: [span(0, 61)], count: 4, gap: 20 }
  expect plan.redraw([20, 0], 21) == [40, 60]
  expect plan.redraw([0, 20], 0) == [40, 60]
  expect plan.redraw([0, 21], 21) fails :too_many(3)
}

test "a time that was sent twice counts as two prompts" {
  plan = Plan { windows: [span(0, 100)], count: 3, gap: 10 }
  expect total(plan, [5, 5], 0) == "85"
  expect plan.schedules([5, 5], 0).get(Nat.zero()) == [15]
  expect Plan { ..plan, count: 2 }.redraw([5, 5], 0) == []
  expect Plan { ..plan, count: 1 }.redraw([5, 5], 0) fails :too_few(2)
}

test "a snooze and a new blackout both move what remains" {
  plan = Plan { windows: [span(0, 100)], count: 3, gap: 10 }
  expect plan.redraw([5], 89) == [89, 99]
  expect plan.redraw([5], 90) fails :too_many(2)
  expect Plan { ..plan, blackouts: [span(0, 50), span(51, 99)] }.redraw([5], 6) == [50, 99]
}

test "prompts that were sent count toward quotas, even if they broke the plan" {
  quotas = [Quota { part: span(0, 9), at_least: 1, at_most: 1 }]
  plan = Plan { windows: [span(3, 10)], count: 3, gap: 2, quotas }
  expect plan.redraw([0, 1], 2) == [9]
}

test "a quota that a snooze has skipped is reported" {
  quotas = [Quota { part: span(0, 50), at_least: 2 }]
  plan = Plan { windows: [span(0, 100)], count: 3, gap: 10, quotas }
  expect plan.redraw([5], 50) fails :quota_unmet(0, 1)
}

test "nothing is left once the count has been sent, and more than the count is refused" {
  plan = Plan { windows: [span(0, 100)], count: 2, gap: 10 }
  expect plan.redraw([5, 50], 500) == []
  expect plan.redraw([5, 50, 70], 71) fails :too_few(3)
}

test "a gap that reaches past the largest Int leaves no room" {
  plan = Plan { windows: [span(0, Int.max_value())], count: 2, gap: Int.max_value() }
  expect plan.redraw([5], 0) fails :too_many(1)
}

fn panics(make: concurrent fn()) -> Bool {
  sim.allow_panics(1)
  tasks.isolated(() => make()) catch _ { return true }
  false
}

test "a span can't end before it starts" {
  end = each(4, 5)
  expect panics(() => { _ = Span { start: 5, end } }) == (end < 5)
}

test "a count can't be negative" {
  count = each(-1, 0)
  expect panics(() => { _ = Plan { windows: [], count, gap: 1 } }) == (count < 0)
}

test "a gap can't be below 1" {
  gap = each(0, 1)
  expect panics(() => { _ = Plan { windows: [], count: 0, gap } }) == (gap < 1)
}

// A maximum gives way to prompts that were already sent, so such a quota could pass for one that's
// met.
test "a quota's minimum can't be above its maximum" {
  at_least = each(2, 3)
  expect panics(() => { _ = Quota { part: span(0, 9), at_least, at_most: 2 } }) == (at_least > 2)
}

test "a limit on silence can't be below 1" {
  longest_silence = each(-1, 0, 1)
  expect panics(() => { _ = Plan { windows: [], count: 0, gap: 1, longest_silence } })
    == (longest_silence < 1)
}
