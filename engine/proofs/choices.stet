// Lemmas which show that a state's schedules are those that put a prompt in its stretch, and those
// that move on.

part of counting

proof fn passing_finishes(
  layout: Layout,
  starting: [List<Budget>],
  at: Int,
  state: State,
  next: State?,
  schedule: Schedule,
) {
  require are_starting(starting, layout), 0 <= at < layout.stretches.size
  require are_current(state.budgets, at, layout.stretches),
    follows_move(state, at + 1, starting[at + 1], next)
  require shapes.starts_from(schedule.times, layout.stretches[at].end)
  claim finishes(layout, at, state, schedule.times)
    == finishes(layout, at + 1, next, schedule.times)
}

proof fn prompting_finishes(
  layout: Layout,
  at: Int,
  state: State,
  next: State?,
  due: [Deadline],
  times: [Int],
) {
  require 0 <= at < layout.stretches.size, are_current(state.budgets, at, layout.stretches)
  require follows_prompt(state, next), deadlines.are_after_prompt_in(due, layout, at)
  require times.size > 0, layout.stretches[at].start <= times[0] < layout.stretches[at].end
  claim finishes(layout, at, state, times)
    == (shapes.starts_from(times[1..], times[0] + layout.gap)
      and shapes.is_in_reach(reach_at(due, layout.gap, times[0]), times)
      and finishes(layout, at, next, times[1..]))

  stretches = layout.stretches
  rest = Schedule { times: times[1..] }

  prove is_kept(next, stretches, rest.times) == is_kept(state, stretches, times)
  if shapes.starts_from(times[1..], times[0] + layout.gap) {
    deadlines.next_is_in_time(due, layout, at, times)
  }
}

proof fn moving_stays_current(
  layout: Layout,
  starting: [List<Budget>],
  at: Int,
  state: State,
  next: State,
) {
  require are_starting(starting, layout), 0 <= at <= layout.stretches.size
  require are_current(state.budgets, at - 1, layout.stretches),
    follows_move(state, at, starting[at], next)
  claim are_current(next.budgets, at, layout.stretches)
}
