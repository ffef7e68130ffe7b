// Says how to raise one schedule toward another, and when a budget holds for good.

part of fit

// Before each time, this has one more prompt than `low`, unless that's more than `high` has.
spec fn raised(low: [Int], high: [Int]) -> List<Int> {
  opaque

  claim result.size == min(low.size + 1, high.size)
  claim every i, time in result {
    time == if i == 0 { high[0] } else { max(low[i - 1], high[i]) }
  }

  range_list(0, min(low.size + 1, high.size))
    .map(i => if i == 0 { high[0] } else { max(low[i - 1], high[i]) })
}

// `high` breaks the budget, and `low` can't be raised toward it without breaking the budget too.
spec fn is_stopped_by(stretches: [Span], budget: Budget, low: [Int], high: [Int]) -> Bool {
  inside = count_inside(stretches, budget, high)
  (inside > budget.at_most
      and count_before(stretches, budget.first, low) >= count_before(stretches, budget.first, high))
    or (inside < budget.at_least
      and count_before(stretches, budget.end, low) >= count_before(stretches, budget.end, high))
}

spec fn are_lower(lower: [Count], higher: [Count]) -> Bool {
  lower.size == higher.size and every i, bound in lower { bound <= higher[i] }
}

// The budget holds however far the bounds are lowered, as long as they stay bounds on these times.
spec fn is_settled(layout: Layout, budget: Budget, most: [Count], times: [Int]) -> Bool {
  first = layout.sent + count_before(layout.stretches, budget.first, times)
  end = layout.sent + count_before(layout.stretches, budget.end, times)
  budget.first <= budget.end < most.size
    and most[budget.end] - first <= budget.at_most
    and end - most[budget.first] >= budget.at_least
}

spec fn settled_count(layout: Layout, most: [Count], times: [Int]) -> Int {
  claim 0 <= result <= layout.budgets.size

  layout.budgets.count(budget => is_settled(layout, budget, most, times))
}

// Some schedule shows that this many budgets hold for good.
spec fn has_settled(layout: Layout, ceiling: Int, most: [Count], count: Int) -> Bool {
  any schedule: Schedule {
    is_within(layout, ceiling, schedule.times)
      and settled_count(layout, most, schedule.times) >= count
  }
}

// The budget has lowered each of its two bounds to what the other allowed.
spec fn was_applied(budget: Budget, before: [Count], after: [Count]) -> Bool {
  budget.first <= budget.end < before.size
    and after.size == before.size
    and after[budget.end] <= before[budget.first] + budget.at_most
    and (after[budget.first] <= before[budget.end] - budget.at_least
      or budget.at_least > budget.at_most)
}
