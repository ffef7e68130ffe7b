// Checks a schedule against the plan as the caller gave it. Nothing in this module depends on how
// schedules are counted or drawn.

part specs/rules, proofs/rules

import ../moments { Count, Plan, Quota, Refusal, Silence, Span }

pub fn passes(plan: Plan, sent: [Int], from: Int, times: [Int]) -> Bool {
  claim result == is_valid(plan, sent, from, times)

  sent.size + times.size == plan.count
    and times.all(time => is_open_at(plan, time))
    and times.all(time => time >= from and sent.all(past => i128(time) - past >= plan.gap))
    and keeps_gap(times, plan.gap)
    and plan.quotas.all(quota => keeps_quota(quota, sent, times))
    and keeps_silences_short(plan, sent, times)
}

fn keeps_silences_short(plan: Plan, sent: [Int], times: [Int]) -> Bool {
  claim result == has_short_silences(plan, sent, times)

  longest = plan.longest_silence else return true
  var start = sent.max() else Int.min_value()
  for _done, time in times {
    invariant start == if _done == 0 { silent_since(sent) } else { times[_done - 1] }
    invariant every i in 0.._done { silence_before(plan, sent, times, i) <= longest }

    if count_open_ticks(plan, start, time) > longest { return false }
    start = time
  }

  prove silence_before(plan, sent, times, times.size) == open_ticks(plan, start, Int.max_value())
  count_open_ticks(plan, start, Int.max_value()) <= longest
}

fn count_open_ticks(plan: Plan, start: Int, end: Int) -> i128 {
  claim result == open_ticks(plan, start, end)

  var ticks: i128 = 0, time = start
  while time < end {
    decreases end - time
    invariant ticks + open_ticks(plan, time, end) == open_ticks(plan, start, end)

    next = min(next_edge(plan.windows, time, end), next_edge(plan.blackouts, time, end))
    if is_open_at(plan, time) { ticks += i128(next) - time }
    time = next
  }

  ticks
}

// Returns the first place after `time` where a span starts or ends, or `end` if that comes first.
fn next_edge(spans: [Span], time: Int, end: Int) -> Int {
  claim if time < end { time < result <= end }
  claim every span in spans {
    not time < span.start < result and not time < span.end < result
  }

  var next = end
  for span in spans {
    if time < span.start { next = min(next, span.start) }
    if time < span.end { next = min(next, span.end) }
  }

  next
}

fn is_open_at(plan: Plan, time: Int) -> Bool {
  claim result == is_open(plan, time)

  plan.windows.any(window => window.has(time))
    and not plan.blackouts.any(blackout => blackout.has(time))
}

fn keeps_quota(quota: Quota, sent: [Int], times: [Int]) -> Bool {
  claim result == meets(quota, quota.at_least, sent, times)

  added = times.count(time => quota.part.has(time))
  total = added + sent.count(time => quota.part.has(time))
  total >= quota.at_least and (added == 0 or total <= (quota.at_most else total))
}

fn keeps_gap(times: [Int], gap: Int) -> Bool {
  require gap >= 1
  claim result == is_spaced(times, gap)

  for i in 1..times.size {
    if i128(times[i]) - times[i - 1] < gap { return false }
  }

  true
}
