// Lemmas which show that a round for each budget is enough, if the budgets can be met at all.
//
// Take any allowed schedule, and raise it toward the packed one for as long as it stays allowed.
// It's stopped by a budget that the packed one breaks, at a bound that it has reached. That bound
// can never be lowered, so once this round has applied the budget, the budget holds for good.

part of fit

proof fn count_of_first(times: [Int], split: Int, cut: Int) {
  require 0 <= split <= times.size, every i, time in times { (time < cut) == (i < split) }
  claim times.count(time => time < cut) == split
}

proof fn raised_count(stretches: [Span], gap: Int, low: [Int], high: [Int], at: Int) {
  require gap >= 1, rules.is_spaced(low, gap), rules.is_spaced(high, gap)
  claim count_before(stretches, at, raised(low, high))
    == min(count_before(stretches, at, low) + 1, count_before(stretches, at, high))

  if 0 <= at < stretches.size {
    cut = stretches[at].start
    counted_come_first(low, gap, cut)
    counted_come_first(high, gap, cut)
    split = min(count_before(stretches, at, low) + 1, count_before(stretches, at, high))
    count_of_first(raised(low, high), split, cut)
  }
}

proof fn raised_has_ticks(stretches: [Span], low: [Int], high: [Int], index: Int) {
  require index >= 1
  claim ticks_at(stretches, raised(low, high), index)
    == min(ticks_at(stretches, low, index - 1), ticks_at(stretches, high, index))
}

proof fn raised_has_short_silences(layout: Layout, low: [Int], high: [Int]) {
  require layout.has_short_silences(low), layout.has_short_silences(high)
  require are_placed(layout.stretches, layout.gap, high)
  claim layout.has_short_silences(raised(low, high))

  stretches = layout.stretches
  if layout.longest_silence is some(longest) {
    prove every i in 0..raised(low, high).size {
      silence_after(stretches, raised(low, high), i) <= longest
    } by {
      raised_has_ticks(stretches, low, high, i + 1)
    }
  }
}

proof fn raised_is_allowed(layout: Layout, low: [Int], high: [Int]) {
  require layout.allows(low), are_placed(layout.stretches, layout.gap, high)
  require layout.has_short_silences(high)
  require every budget in layout.budgets { not is_stopped_by(layout.stretches, budget, low, high) }
  claim layout.allows(raised(low, high))

  raised_has_short_silences(layout, low, high)
  prove every budget in layout.budgets {
    keeps_budget(layout.stretches, budget, raised(low, high))
  } by {
    raised_count(layout.stretches, layout.gap, low, high, budget.first)

    // A budget only depends on the counts at its two ends.
    raised_count(layout.stretches, layout.gap, low, high, budget.end)
  }
}

proof fn count_grows(budgets: [Budget], was: fn(Budget) -> Bool, now: fn(Budget) -> Bool) {
  require every budget in budgets { now(budget) or not was(budget) }
  claim budgets.count(now) >= budgets.count(was)
  claim if any budget in budgets { now(budget) and not was(budget) } {
    budgets.count(now) > budgets.count(was)
  }

  if budgets.size > 0 { count_grows(budgets[..budgets.size - 1], was, now) }
}

proof fn raising_settles_one(
  layout: Layout,
  ceiling: Int,
  before: [Count],
  after: [Count],
  low: [Int],
  packed: [Int],
  broken: Budget,
  count: Int,
) {
  require before.size == layout.stretches.size + 1, are_lower(after, before)
  require are_counts_of(layout, before, packed), layout.sent + packed.size <= ceiling
  require layout.has_short_silences(packed)
  require every budget in layout.budgets { was_applied(budget, before, after) }
  require layout.budgets.has(broken), not keeps_budget(layout.stretches, broken, packed)
  require is_within(layout, ceiling, low), are_bounds(layout, before, low)
  require settled_count(layout, before, low) >= count
  decreases count_before(layout.stretches, broken.first, packed)
    + count_before(layout.stretches, broken.end, packed)
    - count_before(layout.stretches, broken.first, low)
    - count_before(layout.stretches, broken.end, low)
  claim has_settled(layout, ceiling, after, count + 1)

  if any budget in layout.budgets { is_stopped_by(layout.stretches, budget, low, packed) } {
    prove every budget in layout.budgets {
      if is_stopped_by(layout.stretches, budget, low, packed) {
        is_settled(layout, budget, after, low) and not is_settled(layout, budget, before, low)
      }
    }
  } else {
    higher = raised(low, packed)
    raised_is_allowed(layout, low, packed)
    prove every i, bound in before {
      count_before(layout.stretches, i, higher)
        == min(count_before(layout.stretches, i, low) + 1, bound - layout.sent)
    } by {
      raised_count(layout.stretches, layout.gap, low, packed, i)
    }

    count_grows(
      layout.budgets,
      budget => is_settled(layout, budget, before, low),
      budget => is_settled(layout, budget, before, higher),
    )
    raising_settles_one(layout, ceiling, before, after, higher, packed, broken, count)
  }
}

// `start` has the bounds at the start of a round, `before` has them once they're packed, and
// `after` has them once the budgets are applied.
proof fn round_settles_one(
  layout: Layout,
  ceiling: Int,
  start: [Count],
  before: [Count],
  after: [Count],
  count: Int,
) {
  require before.size == layout.stretches.size + 1, before[layout.stretches.size] <= ceiling
  require are_lower(before, start), are_lower(after, before)
  require can_be_spread(layout, before)
  require every budget in layout.budgets { was_applied(budget, before, after) }
  require any budget in layout.budgets {
    not budget.at_least <= before[budget.end] - before[budget.first] <= budget.at_most
  }

  require every schedule: Schedule {
    if is_within(layout, ceiling, schedule.times) { are_bounds(layout, before, schedule.times) }
  }

  claim if has_settled(layout, ceiling, start, count) {
    has_settled(layout, ceiling, after, count + 1)
  }

  prove every broken in layout.budgets {
    every packed: Schedule {
      every low: Schedule {
        if not broken.at_least <= before[broken.end] - before[broken.first] <= broken.at_most
            and are_counts_of(layout, before, packed.times)
            and layout.has_short_silences(packed.times)
            and is_within(layout, ceiling, low.times)
            and settled_count(layout, start, low.times) >= count {
          has_settled(layout, ceiling, after, count + 1)
        }
      }
    }
  } by {
    count_grows(
      layout.budgets,
      budget => is_settled(layout, budget, start, low.times),
      budget => is_settled(layout, budget, before, low.times),
    )
    raising_settles_one(layout, ceiling, before, after, low.times, packed.times, broken, count)
  }
}

proof fn raise_to_count(layout: Layout, low: Schedule, high: [Int], count: Int) {
  require layout.allows(low.times), layout.allows(high)
  require low.times.size <= count - layout.sent <= high.size
  decreases high.size - low.times.size
  claim layout.fits(count)

  if layout.sent + low.times.size < count {
    raised_is_allowed(layout, low.times, high)
    raise_to_count(layout, Schedule { times: raised(low.times, high) }, high, count)
  }
}

// A count fits if it's between two that do.
proof fn counts_form_a_range(layout: Layout, count: Int) {
  claim every low: Count {
    every high: Count {
      if low <= count <= high and layout.fits(low) and layout.fits(high) { layout.fits(count) }
    }
  }

  prove every low: Schedule {
    every high: Schedule {
      if layout.allows(low.times)
          and layout.allows(high.times)
          and low.times.size <= count - layout.sent <= high.times.size {
        layout.fits(count)
      }
    }
  } by {
    raise_to_count(layout, low, high.times, count)
  }
}
