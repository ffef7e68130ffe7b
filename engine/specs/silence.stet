// Says when each run of stretches has enough prompts and none is crowded, and how to spread them
// out if so.

part of fit

spec fn are_ready(layout: Layout, most: [Count]) -> Bool {
  most.size == layout.stretches.size + 1 and every bound in most { bound >= layout.sent }
}

// The bounds are no higher than they were, but they still hold for the same schedules.
spec fn is_lowered(layout: Layout, before: [Count], after: [Count]) -> Bool {
  are_ready(layout, after) and are_lower(after, before) and every schedule: Schedule {
    if layout.allows(schedule.times) and are_bounds(layout, before, schedule.times) {
      are_bounds(layout, after, schedule.times)
    }
  }
}

spec fn allow_none(layout: Layout, most: [Count]) -> Bool {
  every schedule: Schedule {
    not (layout.allows(schedule.times) and are_bounds(layout, most, schedule.times))
  }
}

// Two prompts in these stretches can't be both the gap apart and within the limit.
spec fn is_cramped(layout: Layout, longest: Int, first: Int, last: Int) -> Bool {
  closed_from(layout.stretches, first) - closed_from(layout.stretches, last) + longest < layout.gap
}

// No cramped run of the stretches before `end` has two prompts.
spec fn is_uncrowded(layout: Layout, longest: Int, most: [Count], end: Int) -> Bool {
  longest >= layout.gap
    or (end < most.size and every last in 0..end {
      every first in 0..=last {
        if is_cramped(layout, longest, first, last) { most[last + 1] - most[first] <= 1 }
      }
    })
}

// The stretch that has a time.
spec fn stretch_of(stretches: [Span], time: Int) -> Int {
  opaque

  claim if is_covered(stretches, time) {
    0 <= result < stretches.size and stretches[result].start <= time < stretches[result].end
  }

  stretches.find_where(stretch => stretch.start <= time < stretch.end) else 0
}

// Just one bound has changed, by being lowered to a cap if it was over it.
spec fn is_capped(before: [Count], after: [Count], at: Int, cap: Int) -> Bool {
  after.size == before.size and every i, bound in after {
    bound == if i == at { min(before[i], cap) } else { before[i] }
  }
}

// The most open time that there could be, if the prompts before a stretch were as far apart as the
// limit allows.
spec fn coverage(layout: Layout, longest: Int, most: [Count], at: Int) -> Int {
  if 0 <= at < most.size and at < layout.ticks_left.size {
    layout.ticks_left[at] + (most[at] - layout.sent + 1) * longest
  } else {
    0
  }
}

// Each run of the stretches from `from` on has enough prompts for its open time.
spec fn runs_have_enough(layout: Layout, longest: Int, most: [Count], from: Int) -> Bool {
  every end in from..most.size {
    every at in from..=end {
      coverage(layout, longest, most, at) < coverage(layout, longest, most, end) + longest
    }
  }
}

spec fn has_enough_from(
  layout: Layout,
  longest: Int,
  most: [Count],
  from: Int,
  tightest: Int,
) -> Bool {
  runs_have_enough(layout, longest, most, from) and every end in from..most.size {
    coverage(layout, longest, most, end) >= coverage(layout, longest, most, tightest)
  }
}

// The runs that start with the current silence have enough too.
spec fn has_enough(layout: Layout, longest: Int, most: [Count]) -> Bool {
  runs_have_enough(layout, longest, most, 1)
    and every end in 0..most.size { coverage(layout, longest, most, end) >= layout.all_ticks }
}

// The bounds are just the counts of some open times that keep the gap and the limit on silence.
spec fn can_be_spread(layout: Layout, most: [Count]) -> Bool {
  any schedule: Schedule {
    are_counts_of(layout, most, schedule.times) and layout.has_short_silences(schedule.times)
  }
}

spec fn is_spreadable(layout: Layout, longest: Silence, most: [Count], times: [Int]) -> Bool {
  most.size == layout.stretches.size + 1
    and are_counts_of(layout, most, times)
    and is_tight(layout, times)
    and has_enough(layout, longest, most)
    and is_uncrowded(layout, longest, most, layout.stretches.size)
}

// The open ticks that are left from a prompt on, once it's delayed.
spec fn delayed_ticks(stretches: [Span], longest: Int, times: [Int], index: Int) -> Int {
  decreases times.size - index
  claim result <= ticks_at(stretches, times, index)

  if index >= times.size { return 0 }
  min(
    ticks_at(stretches, times, index),
    delayed_ticks(stretches, longest, times, index + 1) + longest,
  )
}

spec fn delayed(stretches: [Span], longest: Int, times: [Int]) -> List<Int> {
  opaque

  claim result.size == times.size
  claim every i, time in result {
    time == times[i] + ticks_at(stretches, times, i) - delayed_ticks(stretches, longest, times, i)
  }

  range_list(0, times.size).map(
    i => times[i] + ticks_at(stretches, times, i) - delayed_ticks(stretches, longest, times, i)
  )
}
