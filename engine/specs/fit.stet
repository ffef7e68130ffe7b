// Says what bounds on the counts mean, and what it is to pack a layout.

part of fit

// Some count can keep this limit on silence, and none can keep a smaller one, such as the layout's.
pub spec fn is_least_to_keep(layout: Layout, smallest: Silence) -> Bool {
  layout.longest_silence is some(longest)
    and longest < smallest
    and (any count: Count { layout.fits_with(count, smallest) })
    and every other: Silence {
      every count: Count {
        if layout.fits_with(count, other) { other >= smallest }
      }
    }
}

spec fn can_be_kept(layout: Layout, longest: Silence?) -> Bool {
  opaque
  any count: Count { layout.fits_with(count, longest) }
}

// The times are open and keep the gap, and the bounds are just their counts.
spec fn are_counts_of(layout: Layout, most: [Count], times: [Int]) -> Bool {
  are_placed(layout.stretches, layout.gap, times) and every i, bound in most {
    layout.sent + count_before(layout.stretches, i, times) == bound
  }
}

// The time at this index, if there is one, is `earliest` or later.
spec fn is_not_before(times: [Int], index: Int, earliest: Int) -> Bool {
  index >= 0 and (index >= times.size or times[index] >= earliest)
}

// The new times are allowed, and don't take the count over the ceiling.
spec fn is_within(layout: Layout, ceiling: Int, times: [Int]) -> Bool {
  layout.allows(times) and layout.sent + times.size <= ceiling
}

// Each bound holds for these new times.
spec fn are_bounds(layout: Layout, most: [Count], times: [Int]) -> Bool {
  every i, bound in most {
    layout.sent + count_before(layout.stretches, i, times) <= bound
  }
}

spec fn evenly_spaced(first: Int, gap: Int, count: Int) -> List<Int> {
  require gap >= 1, count >= 0
  claim result.size == count
  claim every time in result { first <= time <= first + (count - 1) * gap }
  claim rules.is_spaced(result, gap)

  if count == 0 {
    []
  } else {
    evenly_spaced(first, gap, count - 1) + [first + (count - 1) * gap]
  }
}

// The stretches before `at` have been packed with these times, and the next can be at `earliest`.
spec fn is_packed_up_to(
  layout: Layout,
  most: [Count],
  at: Int,
  times: [Int],
  earliest: Int,
) -> Bool {
  0 <= at < most.size
    and are_placed(layout.stretches, layout.gap, times)
    and (every time in times { time + layout.gap <= earliest })
    and count_before(layout.stretches, at, times) == times.size
    and every i in 0..=at {
      layout.sent + count_before(layout.stretches, i, times) == most[i]
    }
}

// Each time is at the start of a stretch, or just the gap after the one before.
spec fn is_tight(layout: Layout, times: [Int]) -> Bool {
  opaque
  every i, time in times {
    (i > 0 and time == times[i - 1] + layout.gap)
      or any stretch in layout.stretches { stretch.start == time }
  }
}

spec fn is_tight_up_to(layout: Layout, at: Int, times: [Int], earliest: Int) -> Bool {
  is_tight(layout, times)
    and (earliest <= start_of(layout.stretches, at)
      or (times.size > 0 and earliest == times[times.size - 1] + layout.gap))
}
