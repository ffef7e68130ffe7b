// Says what a state means, and shows that its two choices lead to just the schedules that it has.

part of counting

// With `had` more prompts before them, the times come to `left`, and keep each of the budgets.
spec fn keeps(stretches: [Span], left: Int, budgets: [Budget], had: Int, times: [Int]) -> Bool {
  had + times.size == left and every budget in budgets {
    budget.at_least <= had + count_before(stretches, budget.end, times) <= budget.at_most
  }
}

spec fn is_kept(state: State?, stretches: [Span], times: [Int]) -> Bool {
  state is some(known) and keeps(stretches, known.left, known.budgets, 0, times)
}

// Each bound of the others is matched or beaten by a budget with the same end.
spec fn are_as_strict(budgets: [Budget], others: [Budget]) -> Bool {
  every other in others {
    (any budget in budgets {
      budget.end == other.end and budget.at_least >= other.at_least
    }) and any budget in budgets { budget.end == other.end and budget.at_most <= other.at_most }
  }
}

spec fn has_ends_of(budgets: [Budget], others: [Budget]) -> Bool {
  every budget in budgets {
    any other in others { other.end == budget.end }
  }
}

// `next` is what's left to do once `state` has had a prompt.
spec fn follows_prompt(state: State, next: State?) -> Bool {
  (if next is some(after) {
    after.left == state.left - 1 and has_ends_of(after.budgets, state.budgets)
  })
    and every stretches: List<Span> {
      every schedule: Schedule {
        is_kept(next, stretches, schedule.times)
          == keeps(stretches, state.left, state.budgets, 1, schedule.times)
      }
    }
}

// `next` is what's left to do once `state` has moved on to a stretch where some budgets start.
spec fn follows_move(state: State, at: Int, starting: [Budget], next: State?) -> Bool {
  budgets = state.budgets + starting
  (if next is some(after) {
    after.left == state.left
      and has_ends_of(after.budgets, budgets)
      and every budget in after.budgets { budget.end > at }
  })
    and every stretches: List<Span> {
      every schedule: Schedule {
        if count_before(stretches, at, schedule.times) == 0
            and every budget in budgets { budget.end >= at } {
          is_kept(next, stretches, schedule.times)
            == keeps(stretches, state.left, budgets, 0, schedule.times)
        }
      }
    }
}

proof fn moving_stays_current(
  layout: Layout,
  starting: [List<Budget>],
  at: Int,
  state: State,
  next: State,
) {
  require are_starting(starting, layout), 0 <= at <= layout.stretches.size
  require are_current(state.budgets, at - 1, layout.stretches),
    follows_move(state, at, starting[at], next)
  claim are_current(next.budgets, at, layout.stretches)
}
