// Lemmas which show that no schedule has more prompts than the packed one.

part of fit

// In a sorted list, the times that are before a cut come first.
proof fn counted_come_first(times: [Int], gap: Int, cut: Int) {
  require gap >= 1, rules.is_spaced(times, gap)
  claim every i, time in times { (time < cut) == (i < times.count(each => each < cut)) }

  if times.size > 0 { counted_come_first(times[..times.size - 1], gap, cut) }
}

proof fn gaps_add_up(times: [Int], gap: Int, at: Int, steps: Int) {
  require rules.is_spaced(times, gap), at >= 0, steps >= 0, at + steps < times.size
  claim times[at + steps] >= times[at] + steps * gap

  if steps > 0 { gaps_add_up(times, gap, at, steps - 1) }
}

// No schedule gets ahead of the packed one. If it isn't ahead at the start of a stretch, then it
// isn't at the end.
proof fn packing_stays_ahead(
  stretches: [Span],
  gap: Int,
  at: Int,
  times: [Int],
  placed: Int,
  first: Int,
  taken: Int,
) {
  require are_in_order(stretches), gap >= 1, are_placed(stretches, gap, times)
  require 0 <= at < stretches.size, taken >= 0, placed >= 0
  require placed >= times.size or times[placed] >= first
  claim placed + taken >= times.size or times[placed + taken] >= first + taken * gap
  claim if first + taken * gap >= stretches[at].end {
    count_before(stretches, at + 1, times) <= placed + taken
  }

  if placed + taken < times.size { gaps_add_up(times, gap, placed, taken) }
}

proof fn pack_one_more(
  layout: Layout,
  before: [Count],
  after: [Count],
  at: Int,
  times: [Int],
  earliest: Int,
  first: Int,
  taken: Int,
) {
  require before.size == layout.stretches.size + 1, 0 <= at < layout.stretches.size
  require is_packed_up_to(layout, before, at, times, earliest)
  require first >= earliest, first >= layout.stretches[at].start, taken >= 0
  require taken == 0 or first + (taken - 1) * layout.gap < layout.stretches[at].end
  require after.size == before.size, after[at + 1] == before[at] + taken
  require every i in 0..=at { after[i] == before[i] }
  claim is_packed_up_to(
    layout,
    after,
    at + 1,
    times + evenly_spaced(first, layout.gap, taken),
    first + taken * layout.gap,
  )
}

proof fn packing_stays_tight(
  layout: Layout,
  at: Int,
  times: [Int],
  earliest: Int,
  first: Int,
  taken: Int,
) {
  require 0 <= at < layout.stretches.size, is_tight_up_to(layout, at, times, earliest)
  require first == max(earliest, layout.stretches[at].start), taken >= 0
  decreases taken
  claim is_tight_up_to(
    layout,
    at + 1,
    times + evenly_spaced(first, layout.gap, taken),
    first + taken * layout.gap,
  )
  claim if taken > 0 {
    evenly_spaced(first, layout.gap, taken)[taken - 1] == first + (taken - 1) * layout.gap
  }

  if taken > 0 {
    packing_stays_tight(layout, at, times, earliest, first, taken - 1)
  }
}

// With no minimums the empty schedule is allowed, and with all of them the layout is as it was.
proof fn minimums_run_out(layout: Layout) {
  require layout.longest_silence is none, every count: Count { not layout.fits(count) }

  spec last = layout.budgets.size - 1
  claim layout.can_meet(0, 0)
  claim last >= 0 and not layout.can_meet(last, layout.budgets[last].at_least)

  prove every schedule: Schedule {
    if layout.allows_up_to(last, layout.budgets[last].at_least, schedule.times) {
      layout.allows(schedule.times) and layout.fits(layout.sent + schedule.times.size)
    }
  }
}

proof fn next_minimum_starts_at_zero(layout: Layout, index: Int) {
  claim if 0 < index < layout.budgets.size
      and layout.can_meet(index - 1, layout.budgets[index - 1].at_least) {
    layout.can_meet(index, 0)
  }
}
