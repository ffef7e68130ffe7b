// Lemmas which show that a state's schedules are those that put a prompt in its stretch, and those
// that move on.

part of counting

// The times finish a schedule that's in this state, in the stretch `at`.
spec fn finishes(layout: Layout, at: Int, state: State?, times: [Int]) -> Bool {
  are_placed(layout.stretches, layout.gap, times)
    and count_before(layout.stretches, at, times) == 0
    and is_kept(state, layout.stretches, times)
    and every limit in layout.limits {
      limit.first <= at or keeps_limit(layout.stretches, limit, times)
    }
}

proof fn count_before_grows(stretches: [Span], at: Int, later: Int, times: [Int]) {
  require are_in_order(stretches), 0 <= at <= later
  claim 0 <= count_before(stretches, at, times) <= count_before(stretches, later, times)
}

// A schedule that has no more prompts before the stretch `at` finishes from there.
proof fn moving_finishes(
  layout: Layout,
  starting: [List<Limit>],
  at: Int,
  state: State,
  next: State?,
  schedule: Schedule,
) {
  require are_starting(starting, layout), 0 <= at <= layout.stretches.size
  require are_current(state.limits, at - 1, layout.stretches),
    follows_move(state, at, starting[at], next)
  require count_before(layout.stretches, at, schedule.times) == 0

  spec times = schedule.times
  claim finishes(layout, at, next, times)
    == (are_placed(layout.stretches, layout.gap, times)
      and is_kept(state, layout.stretches, times)
      and every limit in layout.limits {
        limit.first < at or keeps_limit(layout.stretches, limit, times)
      })

  prove every limit in state.limits + starting[at] { limit.end >= at }
  prove is_kept(next, layout.stretches, times)
    == keeps(layout.stretches, state.left, state.limits + starting[at], 0, times)
  prove is_kept(next, layout.stretches, times)
    == (is_kept(state, layout.stretches, times)
      and every limit in starting[at] { keeps_limit(layout.stretches, limit, times) })
}

proof fn passing_finishes(
  layout: Layout,
  starting: [List<Limit>],
  at: Int,
  state: State,
  next: State?,
  schedule: Schedule,
) {
  require are_starting(starting, layout), 0 <= at < layout.stretches.size
  require are_current(state.limits, at, layout.stretches),
    follows_move(state, at + 1, starting[at + 1], next)
  require shapes.starts_from(schedule.times, layout.stretches[at].end)
  claim finishes(layout, at, state, schedule.times)
    == finishes(layout, at + 1, next, schedule.times)

  times = schedule.times
  if are_placed(layout.stretches, layout.gap, times) {
    prove every time in times { time >= layout.stretches[at].end }
    prove count_before(layout.stretches, at + 1, times) == 0
    count_before_grows(layout.stretches, at, at + 1, times)
    moving_finishes(layout, starting, at + 1, state, next, schedule)
  }
}

proof fn first_counts_once(stretches: [Span], at: Int, times: [Int], other: Int) {
  require are_in_order(stretches), 0 <= at < stretches.size, other >= 0
  require times.size > 0, stretches[at].start <= times[0] < stretches[at].end
  claim count_before(stretches, other, times)
    == count_before(stretches, other, times[1..]) + if other > at { 1 } else { 0 }

  prove times == [times[0]] + times[1..]
}

proof fn first_is_placed(stretches: [Span], gap: Int, times: [Int]) {
  require gap >= 1, times.size > 0, is_covered(stretches, times[0])
  claim are_placed(stretches, gap, times)
    == (shapes.starts_from(times[1..], times[0] + gap) and are_placed(stretches, gap, times[1..]))
}

proof fn prompting_finishes(layout: Layout, at: Int, state: State, next: State?, times: [Int]) {
  require 0 <= at < layout.stretches.size, are_current(state.limits, at, layout.stretches)
  require follows_prompt(state, next)
  require times.size > 0, layout.stretches[at].start <= times[0] < layout.stretches[at].end
  claim finishes(layout, at, state, times)
    == (shapes.starts_from(times[1..], times[0] + layout.gap)
      and finishes(layout, at, next, times[1..]))

  stretches = layout.stretches
  rest = Schedule { times: times[1..] }
  first_is_placed(stretches, layout.gap, times)
  first_counts_once(stretches, at, times, at)
  prove every limit in state.limits {
    count_before(stretches, limit.end, times) == 1 + count_before(stretches, limit.end, rest.times)
  } by {
    first_counts_once(stretches, at, times, limit.end)
  }

  prove is_kept(next, stretches, rest.times) == is_kept(state, stretches, times)
  prove every limit in layout.limits {
    limit.first <= at
      or keeps_limit(stretches, limit, times) == keeps_limit(stretches, limit, rest.times)
  } by {
    first_counts_once(stretches, at, times, limit.first)
    first_counts_once(stretches, at, times, limit.end)
  }
}
