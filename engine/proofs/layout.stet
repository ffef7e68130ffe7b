// Lemmas that tie a layout to its plan.

part of layout

proof fn count_up_to(times: [Int], split: Int, last: Int) {
  require 0 <= split <= times.size
  require every i, time in times { (time <= last) == (i < split) }
  claim times.count(time => time <= last) == split
}

proof fn started_less_ended(spans: [Span], time: Int) {
  claim spans.map(span => span.start).count(start => start <= time)
      - spans.map(span => span.end).count(end => end <= time)
    == spans.count(span => span.start <= time < span.end)
}

proof fn same_between_edges(spans: [Span], edges: [Int], start: Int, end: Int) {
  require has_edges_of(edges, spans)
  require every edge in edges { edge <= start or edge >= end }
  claim every time in start..end { is_covered(spans, time) == is_covered(spans, start) }
}

proof fn count_before_cut(stretches: [Span], at: Int, cut: Int, times: [Int]) {
  require are_in_order(stretches), is_cut_at(stretches, cut), is_first_from(stretches, at, cut)
  require every time in times { is_covered(stretches, time) }
  claim count_before(stretches, at, times) == times.count(time => time < cut)
}

proof fn budget_counts_part(
  stretches: [Span],
  quota: Quota,
  budget: Budget,
  sent: [Int],
  had: Int,
  times: [Int],
) {
  require are_in_order(stretches), is_budget_for(budget, quota, sent, had, stretches)
  require every time in times { is_covered(stretches, time) }
  claim count_inside(stretches, budget, times)
    == times.count(time => quota.part.start <= time < quota.part.end)

  // The times in the part are those before its end.
  count_before_cut(stretches, budget.end, quota.part.end, times)

  // Those before its start are then left out.
  count_before_cut(stretches, budget.first, quota.part.start, times)
}

proof fn silence_is_the_same(
  layout: Layout,
  plan: Plan,
  sent: [Int],
  from: Int,
  times: [Int],
  index: Int,
) {
  require layout.is_for(plan, sent, from), are_placed(layout.stretches, layout.gap, times)
  require 0 <= index <= times.size
  claim rules.silence_before(plan, sent, times, index)
    == if index == 0 {
      layout.all_ticks - ticks_at(layout.stretches, times, 0)
    } else {
      silence_after(layout.stretches, times, index - 1)
    }

  end = if index < times.size { times[index] } else { Int.max_value() }
  if index == 0 {
    ticks_are_open(layout.stretches, plan, end, Int.max_value())
  } else {
    ticks_are_open(layout.stretches, plan, times[index - 1], end)
  }
}

proof fn silences_are_the_same(layout: Layout, plan: Plan, sent: [Int], from: Int, times: [Int]) {
  require layout.is_for(plan, sent, from), are_placed(layout.stretches, layout.gap, times)
  claim layout.has_short_silences(times) == rules.has_short_silences(plan, sent, times)

  silence_is_the_same(layout, plan, sent, from, times, 0)
  if plan.longest_silence is some(longest) {
    if layout.has_short_silences(times) {
      prove every i in 0..=times.size { rules.silence_before(plan, sent, times, i) <= longest } by {
        silence_is_the_same(layout, plan, sent, from, times, i)
      }
    } else if rules.has_short_silences(plan, sent, times) {
      prove every i in 0..times.size { silence_after(layout.stretches, times, i) <= longest } by {
        silence_is_the_same(layout, plan, sent, from, times, i + 1)
      }
    }
  }
}

proof fn allows_the_same(layout: Layout, plan: Plan, sent: [Int], from: Int, times: [Int]) {
  require layout.is_for(plan, sent, from), times.size <= Int.max_value()
  claim layout.allows(times) == rules.is_allowed(plan, sent, from, times)

  if are_placed(layout.stretches, layout.gap, times) {
    silences_are_the_same(layout, plan, sent, from, times)
    prove every i, quota in plan.quotas {
      keeps_budget(layout.stretches, layout.budgets[i], times)
        == rules.meets(quota, quota.at_least, sent, times)
    } by {
      had = layout.sent_by_quota[i]
      budget_counts_part(layout.stretches, quota, layout.budgets[i], sent, had, times)
    }
  }
}

proof fn fits_the_same(layout: Layout, plan: Plan, sent: [Int], from: Int, count: Count) {
  require layout.is_for(plan, sent, from)
  claim layout.fits(count) == rules.fits(plan, sent, from, count)

  prove every schedule: Schedule {
    if schedule.times.size <= Int.max_value() {
      layout.allows(schedule.times) == rules.is_allowed(plan, sent, from, schedule.times)
    }
  } by {
    allows_the_same(layout, plan, sent, from, schedule.times)
  }
}

proof fn fits_the_same_with(
  layout: Layout,
  plan: Plan,
  sent: [Int],
  from: Int,
  count: Count,
  longest: Silence,
) {
  require layout.is_for(plan, sent, from)
  claim layout.fits_with(count, longest) == rules.fits_with(plan, sent, from, count, longest)

  other = Plan { ..plan, longest_silence: longest }
  fits_the_same(Layout { ..layout, longest_silence: longest }, other, sent, from, count)
}

proof fn can_meet_the_same(
  layout: Layout,
  plan: Plan,
  sent: [Int],
  from: Int,
  index: Int,
  at_least: Int,
) {
  require layout.is_for(plan, sent, from), 0 <= index < plan.quotas.size, at_least >= 0

  spec minimum = layout.sent_by_quota[index] + at_least
  claim layout.can_meet(index, at_least) == rules.can_meet(plan, sent, from, index, minimum)

  prove every schedule: Schedule {
    if schedule.times.size <= Int.max_value() {
      layout.allows_up_to(index, at_least, schedule.times)
        == (rules.are_available(plan, sent, from, schedule.times)
          and every i, quota in plan.quotas {
            rules.meets(
              quota,
              rules.minimum_up_to(i, quota.at_least, index, minimum),
              sent,
              schedule.times,
            )
          })
    }
  } by {
    times = schedule.times
    if are_placed(layout.stretches, layout.gap, times) {
      prove every i, quota in plan.quotas {
        count_inside(layout.stretches, layout.budgets[i], times)
          == times.count(time => quota.part.start <= time < quota.part.end)
      } by {
        budget_counts_part(
          layout.stretches,
          quota,
          layout.budgets[i],
          sent,
          layout.sent_by_quota[i],
          times,
        )
      }
    }
  }
}
