// Says what a state means, and what's left to do after each of its two choices.

part of counting

// Each of the budgets covers the stretch `at`.
spec fn are_current(budgets: [Budget], at: Int, stretches: [Span]) -> Bool {
  every budget in budgets { at < budget.end <= stretches.size }
}

// There's at most one budget for each end, in order, and they all start together.
spec fn are_merged(budgets: [Budget]) -> Bool {
  every j in 0..budgets.size {
    every i in 0..j {
      budgets[i].end < budgets[j].end and budgets[i].first == budgets[j].first
    }
  }
}

// Each of the layout's budgets is listed under the stretch where it starts.
spec fn are_starting(starting: [List<Budget>], layout: Layout) -> Bool {
  starting.size == layout.stretches.size + 1
    and (every budget in layout.budgets { starting[budget.first].has(budget) })
    and every at, budgets in starting {
      every budget in budgets { budget.first == at and layout.budgets.has(budget) }
    }
}

// With `had` more prompts before them, the times come to `left`, and keep each of the budgets.
spec fn keeps(stretches: [Span], left: Int, budgets: [Budget], had: Int, times: [Int]) -> Bool {
  had + times.size == left and every budget in budgets {
    budget.at_least <= had + count_before(stretches, budget.end, times) <= budget.at_most
  }
}

spec fn is_kept(state: State?, stretches: [Span], times: [Int]) -> Bool {
  state is some(known) and keeps(stretches, known.left, known.budgets, 0, times)
}

// Each bound of the others is matched or beaten by a budget with the same end.
spec fn are_as_strict(budgets: [Budget], others: [Budget]) -> Bool {
  every other in others {
    (any budget in budgets {
      budget.end == other.end and budget.at_least >= other.at_least
    }) and any budget in budgets { budget.end == other.end and budget.at_most <= other.at_most }
  }
}

spec fn has_ends_of(budgets: [Budget], others: [Budget]) -> Bool {
  every budget in budgets {
    any other in others { other.end == budget.end }
  }
}

// `next` is what's left to do once `state` has had a prompt.
spec fn follows_prompt(state: State, next: State?) -> Bool {
  (if next is some(after) {
    after.left == state.left - 1 and has_ends_of(after.budgets, state.budgets)
  })
    and every stretches: List<Span> {
      every schedule: Schedule {
        is_kept(next, stretches, schedule.times)
          == keeps(stretches, state.left, state.budgets, 1, schedule.times)
      }
    }
}

// `next` is what's left to do once `state` has moved on to a stretch where some budgets start.
spec fn follows_move(state: State, at: Int, starting: [Budget], next: State?) -> Bool {
  budgets = state.budgets + starting
  (if next is some(after) {
    after.left == state.left
      and has_ends_of(after.budgets, budgets)
      and every budget in after.budgets { budget.end > at }
  })
    and every stretches: List<Span> {
      every schedule: Schedule {
        if count_before(stretches, at, schedule.times) == 0
            and every budget in budgets { budget.end >= at } {
          is_kept(next, stretches, schedule.times)
            == keeps(stretches, state.left, budgets, 0, schedule.times)
        }
      }
    }
}

// The times finish a schedule that's in this state, in the stretch `at`.
spec fn finishes(layout: Layout, at: Int, state: State?, times: [Int]) -> Bool {
  are_placed(layout.stretches, layout.gap, times)
    and layout.goes_on_in_time(times)
    and count_before(layout.stretches, at, times) == 0
    and is_kept(state, layout.stretches, times)
    and every budget in layout.budgets {
      budget.first <= at or keeps_budget(layout.stretches, budget, times)
    }
}
