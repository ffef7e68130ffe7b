import ../tests/model { SmallPlan, is_open, last_tick, span }

test "windows are sorted and joined, and blackouts are cut out of them" {
  plan = Plan {
    windows: [span(50, 60), span(0, 10), span(5, 20), span(20, 30), span(40, 40)],
    blackouts: [span(12, 15), span(55, 99), span(3, 3)],
    count: 1,
    gap: 1,
  }

  expect Layout(plan, [], 0).stretches == [span(0, 12), span(15, 30), span(50, 55)]
}

test "each open tick is in one stretch, and each closed tick is in none" (small: SmallPlan) {
  plan = small.plan()
  stretches = Layout(plan, [], 0).stretches
  expect stretches.map(stretch => stretch.start).is_sorted()
  expect stretches.all(stretch => stretch.start < stretch.end)
  for time in -1..=last_tick + 1 {
    expect stretches.count(stretch => stretch.has(time)) == Int(is_open(plan, time))
  }
}
