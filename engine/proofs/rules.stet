// Lemmas about the open ticks between two times, and what a new blackout does to a schedule.

part of rules

pub proof fn open_ticks_are_same(plan: Plan, other: Plan, start: Int, end: Int) {
  require plan.windows == other.windows, plan.blackouts == other.blackouts
  decreases end - start
  claim open_ticks(plan, start, end) == open_ticks(other, start, end)

  if start < end { open_ticks_are_same(plan, other, start + 1, end) }
}

pub proof fn open_ticks_split(plan: Plan, start: Int, middle: Int, end: Int) {
  require start <= middle <= end
  claim open_ticks(plan, start, end)
    == open_ticks(plan, start, middle) + open_ticks(plan, middle, end)
}

pub proof fn quiet_spans_are_short(plan: Plan, sent: [Int], times: [Int]) {
  require has_short_silences(plan, sent, times)
  claim every span: Span {
    if plan.longest_silence is some(longest) and is_quiet(span, sent, times) {
      open_ticks(plan, span.start, span.end) <= longest
    }
  } by {
    index = times.find_where(time => time > span.start) else times.size
    start = if index > 0 { times[index - 1] } else { silent_since(sent) }
    end = if index < times.size { times[index] } else { Int.max_value() }
    prove silence_before(plan, sent, times, index) == open_ticks(plan, start, end)

    // The span lies inside that silence, so it has no more open time.
    open_ticks_split(plan, start, span.start, end)

    // What comes after the span only adds to it.
    open_ticks_split(plan, span.start, span.end, end)
  }
}

// A blackout makes no silence longer, so it only spoils the schedules that have a time in it.
pub proof fn missed_times_stay_valid(
  plan: Plan,
  blocked: Plan,
  blackout: Span,
  sent: [Int],
  from: Int,
  times: [Int],
) {
  require identical(blocked, Plan { ..plan, blackouts: blocked.blackouts })
  require blocked.blackouts == plan.blackouts + [blackout]
  require is_valid(plan, sent, from, times)
  require every time in times { time < blackout.start or time >= blackout.end }
  claim is_valid(blocked, sent, from, times)
  claim fits(blocked, sent, from, blocked.count)

  prove every i in 0..=times.size {
    silence_before(blocked, sent, times, i) <= silence_before(plan, sent, times, i)
  }
}
