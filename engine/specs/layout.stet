// Says which schedules a layout allows, and what makes it the layout of a plan.

part of layout

pub spec fn is_covered(spans: [Span], time: Int) -> Bool {
  any span in spans { span.start <= time < span.end }
}

pub spec fn are_in_order(spans: [Span]) -> Bool {
  (every span in spans { span.start < span.end }) and every j in 0..spans.size {
    every i in 0..j { spans[i].end <= spans[j].start }
  }
}

// No span has ticks on both sides of the cut.
spec fn is_cut_at(spans: [Span], cut: Int) -> Bool {
  every span in spans { span.end <= cut or span.start >= cut }
}

pub spec fn start_of(spans: [Span], at: Int) -> Int {
  if 0 <= at < spans.size { spans[at].start } else { Int.max_value() }
}

// The number of ticks that the spans cover from a time on.
pub spec fn ticks_from(spans: [Span], time: Int) -> Int {
  opaque

  decreases Int.max_value() - time
  claim 0 <= result <= max(Int.max_value() - time, 0)

  if time >= Int.max_value() { return 0 }
  Int(is_covered(spans, time)) + ticks_from(spans, time + 1)
}

// The open ticks from the new time at this index on. After the last one there are none.
pub spec fn ticks_at(stretches: [Span], times: [Int], index: Int) -> Int {
  if 0 <= index < times.size { ticks_from(stretches, times[index]) } else { 0 }
}

pub spec fn silence_after(stretches: [Span], times: [Int], index: Int) -> Int {
  ticks_at(stretches, times, index) - ticks_at(stretches, times, index + 1)
}

pub spec fn are_ticks_from_each(ticks: [i128], spans: [Span]) -> Bool {
  ticks.size == spans.size + 1
    and every i, left in ticks { left == ticks_from(spans, start_of(spans, i)) }
}

// The closed ticks from the start of a span on.
pub spec fn closed_from(spans: [Span], at: Int) -> Int {
  Int.max_value() - start_of(spans, at) - ticks_from(spans, start_of(spans, at))
}

// The number of new times that come before a stretch. After the last stretch, that's all of them.
pub spec fn count_before(stretches: [Span], stretch: Int, times: [Int]) -> Int {
  if 0 <= stretch < stretches.size {
    times.count(time => time < stretches[stretch].start)
  } else {
    times.size
  }
}

pub spec fn are_placed(stretches: [Span], gap: Int, times: [Int]) -> Bool {
  rules.is_spaced(times, gap) and every time in times { is_covered(stretches, time) }
}

pub spec fn count_inside(stretches: [Span], budget: Budget, times: [Int]) -> Int {
  count_before(stretches, budget.end, times) - count_before(stretches, budget.first, times)
}

pub spec fn keeps_budget(stretches: [Span], budget: Budget, times: [Int]) -> Bool {
  budget.at_least <= count_inside(stretches, budget, times) <= budget.at_most
}

// The silence before the new times keeps the limit.
pub spec fn Layout.begins_in_time(self, times: [Int]) -> Bool {
  if @longest_silence is some(longest) { @all_ticks - ticks_at(@stretches, times, 0) <= longest }
}

// So does the silence after each of them.
pub spec fn Layout.goes_on_in_time(self, times: [Int]) -> Bool {
  opaque
  if @longest_silence is some(longest) {
    every i in 0..times.size { silence_after(@stretches, times, i) <= longest }
  }
}

pub spec fn Layout.has_short_silences(self, times: [Int]) -> Bool {
  @begins_in_time(times) and @goes_on_in_time(times)
}

// The new times obey everything in the layout.
pub spec fn Layout.allows(self, times: [Int]) -> Bool {
  are_placed(@stretches, @gap, times)
    and @has_short_silences(times)
    and every budget in @budgets { keeps_budget(@stretches, budget, times) }
}

// The layout has a schedule of this many prompts, counting those that were sent.
pub spec fn Layout.fits(self, count: Int) -> Bool {
  any schedule: Schedule {
    @sent + schedule.times.size == count and @allows(schedule.times)
  }
}

// It would have one if this were its limit on silence.
pub spec fn Layout.fits_with(self, count: Int, longest: Silence?) -> Bool {
  Layout { ..self, longest_silence: longest }.fits(count)
}

// The new times would obey the layout, if the minimum at `index` were `at_least`, the later budgets
// had none, and silences could be of any length.
pub spec fn Layout.allows_up_to(self, index: Int, at_least: Int, times: [Int]) -> Bool {
  are_placed(@stretches, @gap, times) and every i, budget in @budgets {
    minimum = rules.minimum_up_to(i, budget.at_least, index, at_least)
    minimum <= count_inside(@stretches, budget, times) <= budget.at_most
  }
}

pub spec fn Layout.can_meet(self, index: Int, at_least: Int) -> Bool {
  any schedule: Schedule {
    @sent + schedule.times.size <= Int.max_value()
      and @allows_up_to(index, at_least, schedule.times)
  }
}

// The budget can have this minimum but no more, which is less than it asks for.
pub spec fn Layout.falls_short(self, index: Int, most: Int) -> Bool {
  0 <= index < @budgets.size
    and 0 <= most < @budgets[index].at_least
    and @can_meet(index, most)
    and not @can_meet(index, most + 1)
}

spec fn has_edges_of(edges: [Int], spans: [Span]) -> Bool {
  every span in spans { edges.has(span.start) and edges.has(span.end) }
}

// `at` is the first stretch that doesn't start before the cut.
spec fn is_first_from(stretches: [Span], at: Int, cut: Int) -> Bool {
  0 <= at <= stretches.size and every i, stretch in stretches { (stretch.start < cut) == (i < at) }
}

// The budget is what's left of the quota, once `had` prompts were sent in its part.
spec fn is_budget_for(
  budget: Budget,
  quota: Quota,
  sent: [Int],
  had: Int,
  stretches: [Span],
) -> Bool {
  had == sent.count(time => quota.part.start <= time < quota.part.end)
    and is_cut_at(stretches, quota.part.start)
    and is_cut_at(stretches, quota.part.end)
    and is_first_from(stretches, budget.first, quota.part.start)
    and is_first_from(stretches, budget.end, quota.part.end)
    and budget.at_least == max(quota.at_least - had, 0)
    and budget.at_most
      == if quota.at_most is some(most) { max(most - had, 0) } else { Int.max_value() }
}

pub spec fn Layout.is_for(self, plan: Plan, sent: [Int], from: Int) -> Bool {
  @sent == sent.size
    and @gap == plan.gap
    and @longest_silence == plan.longest_silence
    and @all_ticks == rules.open_ticks(plan, rules.silent_since(sent), Int.max_value())
    and @budgets.size == plan.quotas.size
    and @sent_by_quota.size == plan.quotas.size
    and (every time: Int {
      is_covered(@stretches, time)
        == (rules.is_open(plan, time) and rules.is_future(sent, from, plan.gap, time))
    })
    and every i, quota in plan.quotas {
      is_budget_for(@budgets[i], quota, sent, @sent_by_quota[i], @stretches)
    }
}
