// Says what a valid schedule is, and when a refusal is right. The package's claims are in these
// terms.

part of rules

pub spec fn is_open(plan: Plan, time: Int) -> Bool {
  (any window in plan.windows { window.start <= time < window.end })
    and every blackout in plan.blackouts { time < blackout.start or time >= blackout.end }
}

// The times are in order, and every two of them are at least the gap apart.
pub spec fn is_spaced(times: [Int], gap: Int) -> Bool {
  every j in 0..times.size {
    every i in 0..j { times[j] - times[i] >= gap }
  }
}

// The time isn't before `from`, and is at least the gap after every prompt that was sent.
pub spec fn is_future(sent: [Int], from: Int, gap: Int, time: Int) -> Bool {
  time >= from and every past in sent { time - past >= gap }
}

// The part ends up with `at_least` prompts, and no new prompt takes it over its maximum.
pub spec fn meets(quota: Quota, at_least: Int, sent: [Int], times: [Int]) -> Bool {
  added = times.count(time => quota.part.start <= time < quota.part.end)
  total = added + sent.count(time => quota.part.start <= time < quota.part.end)
  total >= at_least and if quota.at_most is some(most) { total <= most or added == 0 } else { true }
}

pub spec fn open_ticks(plan: Plan, start: Int, end: Int) -> Int {
  opaque
  range_list(start, end).count(time => is_open(plan, time))
}

// Where the current silence starts. Those that ended with a sent prompt are over.
pub spec fn silent_since(sent: [Int]) -> Int {
  opaque

  claim every time in sent { time <= result }
  claim if sent.size == 0 { result == Int.min_value() } else { sent.has(result) }

  if sent.size == 0 { return Int.min_value() }
  if sent.size == 1 { sent[0] } else { max(sent[0], silent_since(sent[1..])) }
}

// The silence that ends at the new time with this index, or else the one after the last.
pub spec fn silence_before(plan: Plan, sent: [Int], times: [Int], index: Int) -> Int {
  start = if 0 < index <= times.size { times[index - 1] } else { silent_since(sent) }
  end = if 0 <= index < times.size { times[index] } else { Int.max_value() }
  open_ticks(plan, start, end)
}

pub spec fn has_short_silences(plan: Plan, sent: [Int], times: [Int]) -> Bool {
  opaque
  if plan.longest_silence is some(longest) {
    every i in 0..=times.size { silence_before(plan, sent, times, i) <= longest }
  }
}

// No prompt comes after the span's first tick and before its end, and none since has been sent.
pub spec fn is_quiet(span: Span, sent: [Int], times: [Int]) -> Bool {
  (every past in sent { past <= span.start })
    and every time in times { not span.start < time < span.end }
}

// The new times finish a schedule that began with `sent`.
pub spec fn is_valid(plan: Plan, sent: [Int], from: Int, times: [Int]) -> Bool {
  sent.size + times.size == plan.count and is_allowed(plan, sent, from, times)
}

// The new times obey everything in the plan apart from its count.
pub spec fn is_allowed(plan: Plan, sent: [Int], from: Int, times: [Int]) -> Bool {
  are_available(plan, sent, from, times)
    and has_short_silences(plan, sent, times)
    and every quota in plan.quotas { meets(quota, quota.at_least, sent, times) }
}

// The new times obey everything in the plan apart from its count, its quotas and its silences.
pub spec fn are_available(plan: Plan, sent: [Int], from: Int, times: [Int]) -> Bool {
  is_spaced(times, plan.gap) and every time in times {
    is_open(plan, time) and is_future(sent, from, plan.gap, time)
  }
}

// `a` is before `b` in dictionary order.
pub spec fn comes_before(a: [Int], b: [Int]) -> Bool {
  if a.size == 0 or b.size == 0 { return b.size > 0 }
  if a[0] == b[0] { comes_before(a[1..], b[1..]) } else { a[0] < b[0] }
}

// Any number of new times. An `every` over Lists would leave out those that don't fit in memory,
// and a count can be larger than that.
pub spec data Schedule { times: List<Int> }

// The plan would have a valid schedule if this were its count.
pub spec fn fits(plan: Plan, sent: [Int], from: Int, count: Int) -> Bool {
  any schedule: Schedule {
    sent.size + schedule.times.size == count and is_allowed(plan, sent, from, schedule.times)
  }
}

// The plan would have a valid schedule if these were its count and its limit on silence.
pub spec fn fits_with(plan: Plan, sent: [Int], from: Int, count: Int, longest: Silence?) -> Bool {
  fits(Plan { ..plan, longest_silence: longest }, sent, from, count)
}

// This count fits, and no larger one does.
pub spec fn is_largest_count(plan: Plan, sent: [Int], from: Int, largest: Int) -> Bool {
  fits(plan, sent, from, largest) and every count: Count {
    if fits(plan, sent, from, count) { count <= largest }
  }
}

// This count fits, and no smaller one does.
pub spec fn is_smallest_count(plan: Plan, sent: [Int], from: Int, smallest: Int) -> Bool {
  fits(plan, sent, from, smallest) and every count: Count {
    if fits(plan, sent, from, count) { count >= smallest }
  }
}

// The minimum of quota `i`, if the one at `index` is changed and those after it are taken away.
pub spec fn minimum_up_to(i: Int, minimum: Int, index: Int, changed: Int) -> Int {
  if i < index { minimum } else if i == index { changed } else { 0 }
}

// Some count would fit, if this quota's minimum were `at_least` and the later ones had none, and
// there were no limit on silence.
pub spec fn can_meet(plan: Plan, sent: [Int], from: Int, index: Int, at_least: Int) -> Bool {
  any schedule: Schedule {
    sent.size + schedule.times.size <= Int.max_value()
      and are_available(plan, sent, from, schedule.times)
      and every i, quota in plan.quotas {
        meets(quota, minimum_up_to(i, quota.at_least, index, at_least), sent, schedule.times)
      }
  }
}

// The refusal's case and its numbers are true of the plan.
pub spec fn is_right(refusal: Refusal, plan: Plan, sent: [Int], from: Int) -> Bool {
  match refusal {
    :too_many(largest) => largest < plan.count and is_largest_count(plan, sent, from, largest)
    :too_few(smallest) => smallest > plan.count and is_smallest_count(plan, sent, from, smallest)
    :quota_unmet(index, largest) => index < plan.quotas.size
      and largest < plan.quotas[index].at_least
      and can_meet(plan, sent, from, index, largest)
      and not can_meet(plan, sent, from, index, largest + 1)
      and every count: Count { not fits(plan, sent, from, count) }
    :limit_too_short(smallest) => plan.longest_silence is some(longest)
      and longest < smallest
      and (any count: Count { fits_with(plan, sent, from, count, smallest) })
      and every other: Silence {
        every count: Count {
          if fits_with(plan, sent, from, count, other) { other >= smallest }
        }
      }
  }
}
