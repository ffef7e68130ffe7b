// Lemmas which show that a state's schedules are those that put a prompt in its stretch, and those
// that move on.

part of counting

// The times finish a schedule that's in this state, in the stretch `at`.
spec fn finishes(layout: Layout, at: Int, state: State?, times: [Int]) -> Bool {
  are_placed(layout.stretches, layout.gap, times)
    and layout.goes_on_in_time(times)
    and count_before(layout.stretches, at, times) == 0
    and is_kept(state, layout.stretches, times)
    and every budget in layout.budgets {
      budget.first <= at or keeps_budget(layout.stretches, budget, times)
    }
}

proof fn passing_finishes(
  layout: Layout,
  starting: [List<Budget>],
  at: Int,
  state: State,
  next: State?,
  schedule: Schedule,
) {
  require are_starting(starting, layout), 0 <= at < layout.stretches.size
  require are_current(state.budgets, at, layout.stretches),
    follows_move(state, at + 1, starting[at + 1], next)
  require shapes.starts_from(schedule.times, layout.stretches[at].end)
  claim finishes(layout, at, state, schedule.times)
    == finishes(layout, at + 1, next, schedule.times)
}

proof fn prompting_finishes(
  layout: Layout,
  at: Int,
  state: State,
  next: State?,
  due: [Deadline],
  times: [Int],
) {
  require 0 <= at < layout.stretches.size, are_current(state.budgets, at, layout.stretches)
  require follows_prompt(state, next), deadlines.are_after_prompt_in(due, layout, at)
  require times.size > 0, layout.stretches[at].start <= times[0] < layout.stretches[at].end
  claim finishes(layout, at, state, times)
    == (shapes.starts_from(times[1..], times[0] + layout.gap)
      and shapes.is_in_reach(reach_at(due, layout.gap, times[0]), times)
      and finishes(layout, at, next, times[1..]))

  stretches = layout.stretches
  rest = Schedule { times: times[1..] }

  prove is_kept(next, stretches, rest.times) == is_kept(state, stretches, times)
  if shapes.starts_from(times[1..], times[0] + layout.gap) {
    deadlines.next_is_in_time(due, layout, at, times)
  }
}
