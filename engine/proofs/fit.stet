// Lemmas which show that no schedule has more prompts than the packed one.

part of fit

// The time at this index, if there is one, is `earliest` or later.
spec fn is_not_before(times: [Int], index: Int, earliest: Int) -> Bool {
  index >= 0 and (index >= times.size or times[index] >= earliest)
}

// The new times are allowed, and don't take the count over the ceiling.
spec fn is_within(layout: Layout, ceiling: Int, times: [Int]) -> Bool {
  layout.allows(times) and layout.sent + times.size <= ceiling
}

// Each bound holds for these new times.
spec fn are_bounds(layout: Layout, most: [Count], times: [Int]) -> Bool {
  every i, bound in most {
    layout.sent + count_before(layout.stretches, i, times) <= bound
  }
}

// In a sorted list, the times that are before a cut come first.
proof fn counted_come_first(times: [Int], gap: Int, cut: Int) {
  require gap >= 1, rules.is_spaced(times, gap)
  claim every i, time in times { (time < cut) == (i < times.count(each => each < cut)) }

  if times.size > 0 { counted_come_first(times[..times.size - 1], gap, cut) }
}

proof fn gaps_add_up(times: [Int], gap: Int, at: Int, steps: Int) {
  require rules.is_spaced(times, gap), at >= 0, steps >= 0, at + steps < times.size
  claim times[at + steps] >= times[at] + steps * gap

  if steps > 0 { gaps_add_up(times, gap, at, steps - 1) }
}

// No schedule gets ahead of the packed one. If it isn't ahead at the start of a stretch, then it
// isn't at the end.
proof fn packing_stays_ahead(
  stretches: [Span],
  gap: Int,
  at: Int,
  times: [Int],
  placed: Int,
  first: Int,
  taken: Int,
) {
  require are_in_order(stretches), gap >= 1, are_placed(stretches, gap, times)
  require 0 <= at < stretches.size, taken >= 0, placed >= 0
  require placed >= times.size or times[placed] >= first
  claim placed + taken >= times.size or times[placed + taken] >= first + taken * gap
  claim if first + taken * gap >= stretches[at].end {
    count_before(stretches, at + 1, times) <= placed + taken
  }

  if placed + taken < times.size { gaps_add_up(times, gap, placed, taken) }
}
