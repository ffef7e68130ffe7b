import ../tests/model { span }

fn passes_sample_plan(times: [Int]) -> Bool {
  windows = [span(0, 10), span(20, 30)]
  passes(Plan { windows, blackouts: [span(4, 6)], count: 2, gap: 3 }, [], 0, times)
}

test passes_sample_plan {
  [0, 3]     => true
  [6, 29]    => true
  [0, 2]     => false
  [3, 0]     => false
  [0, 10]    => false
  [0, 4]     => false
  [0]        => false
  [0, 3, 20] => false
}

test "the check counts the prompts in a quota's part" {
  quotas = [Quota { part: span(2, 6), at_least: 1, at_most: 2 }]
  plan = Plan { windows: [span(0, 10)], count: 3, gap: 1, quotas }
  expect passes(plan, [], 0, [1, 2, 6]) and passes(plan, [], 0, [2, 5, 6])
  expect not passes(plan, [], 0, [0, 1, 6]) and not passes(plan, [], 0, [2, 3, 5])
}

test "the check keeps new times after the snooze, and a gap after what was sent" {
  plan = Plan { windows: [span(0, 20)], count: 3, gap: 3 }
  expect passes(plan, [5, 1], 8, [8])
  expect not passes(plan, [5, 1], 9, [8]) and not passes(plan, [5, 1], 0, [7])
  expect not passes(plan, [9, 15], 0, [1])
}

fn passes_with_limit(sent: [Int], times: [Int]) -> Bool {
  windows = [span(20, 30), span(0, 10), span(2, 8)]
  plan = Plan { windows, blackouts: [span(4, 6)], count: 2, gap: 1, longest_silence: 7 }
  passes(plan, sent, 0, times)
}

test passes_with_limit {
  [], [9, 26]  => true
  [], [7, 24]  => true
  [], [7, 25]  => false
  [], [20, 26] => false
  [], [9, 23]  => true
  [], [9, 22]  => false
  [15], [27]   => true
  [15], [28]   => false
}
