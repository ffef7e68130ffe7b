import ../tests/model { span }

fn passes_sample_plan(times: [Int]) -> Bool {
  windows = [span(0, 10), span(20, 30)]
  passes(Plan { windows, blackouts: [span(4, 6)], count: 2, gap: 3 }, times)
}

test passes_sample_plan {
  [0, 3]     => true
  [6, 29]    => true
  [0, 2]     => false
  [3, 0]     => false
  [0, 10]    => false
  [0, 4]     => false
  [0]        => false
  [0, 3, 20] => false
}
