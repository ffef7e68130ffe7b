// Lemmas which show that if each run of stretches has enough prompts and none is crowded, then they
// can be spread out to keep the limit on silence.
//
// Take the packed schedule, and from its last prompt to its first, delay each one just until the
// silence after it is short enough. No prompt has to leave its stretch.

part of fit

// With the closed time between them, two prompts can keep both the limit and the gap.
proof fn neighbors_have_room(
  layout: Layout,
  longest: Silence,
  most: [Count],
  times: [Int],
  index: Int,
) {
  require is_spreadable(layout, longest, most, times), 0 <= index < times.size - 1
  claim times[index + 1] - times[index] - silence_after(layout.stretches, times, index) + longest
    >= layout.gap

  first = stretch_of(layout.stretches, times[index])
  last = stretch_of(layout.stretches, times[index + 1])
  wait_adds_up(layout, times, index)
  later_has_less(layout, first, last)
  is_counted(layout, times, index, first)
  is_counted(layout, times, index + 1, last + 1)
  prove not is_cramped(layout, longest, first, last)
}

// A delay is passed back from a prompt at the start of a stretch, or from the end of the open time.
proof fn delay_is_bounded(
  layout: Layout,
  longest: Silence,
  most: [Count],
  times: [Int],
  index: Int,
  least: Int,
) {
  require is_spreadable(layout, longest, most, times), 0 <= index < times.size
  require every at, bound in most {
    if bound - layout.sent > index { coverage(layout, longest, most, at) >= least }
  }

  decreases times.size - index
  claim delayed_ticks(layout.stretches, longest, times, index)
    >= min(ticks_at(layout.stretches, times, index), least - (index + 1) * longest)

  stretches = layout.stretches
  if index + 1 == times.size {
    prove most[stretches.size] - layout.sent == index + 1
  } else {
    delay_is_bounded(layout, longest, most, times, index + 1, least)
    neighbors_have_room(layout, longest, most, times, index)
    if times[index + 1] != times[index] + layout.gap {
      opens_its_stretch(layout, longest, most, times, index + 1)
    }
  }
}

proof fn opens_its_stretch(
  layout: Layout,
  longest: Silence,
  most: [Count],
  times: [Int],
  index: Int,
) {
  require is_spreadable(layout, longest, most, times), 0 <= index < times.size
  require index == 0 or times[index] != times[index - 1] + layout.gap

  spec at = stretch_of(layout.stretches, times[index])
  claim 0 <= at < most.size and most[at] - layout.sent == index
  claim coverage(layout, longest, most, at)
    == ticks_at(layout.stretches, times, index) + (index + 1) * longest

  if index > 0 { is_counted(layout, times, index - 1, at) }
}

proof fn stays_in_stretch(
  layout: Layout,
  longest: Silence,
  most: [Count],
  times: [Int],
  index: Int,
) {
  require is_spreadable(layout, longest, most, times), 0 <= index < times.size

  spec stretches = layout.stretches
  spec at = stretch_of(stretches, times[index])
  spec time = delayed(stretches, longest, times)[index]
  claim 0 <= at < stretches.size and stretches[at].start <= times[index] <= time < stretches[at].end
  claim ticks_from(stretches, time) == delayed_ticks(stretches, longest, times, index)

  is_counted(layout, times, index, at + 1)
  least = coverage(layout, longest, most, at + 1) - longest + 1
  prove every end, bound in most {
    if bound - layout.sent > index { coverage(layout, longest, most, end) >= least }
  } by {
    is_counted(layout, times, index, end)
  }

  delay_is_bounded(layout, longest, most, times, index, least)
  ticks_in_stretch(stretches, at, times[index])
  ticks_in_stretch(stretches, at, time)
}

proof fn delayed_keep_gap(
  layout: Layout,
  longest: Silence,
  most: [Count],
  times: [Int],
  i: Int,
  j: Int,
) {
  require is_spreadable(layout, longest, most, times), 0 <= i < j < times.size

  spec later = delayed(layout.stretches, longest, times)

  decreases j

  claim later[j] - later[i] >= layout.gap

  neighbors_have_room(layout, longest, most, times, j - 1)
  if i < j - 1 { delayed_keep_gap(layout, longest, most, times, i, j - 1) }
}

proof fn delayed_keep_counts(
  layout: Layout,
  longest: Silence,
  most: [Count],
  times: [Int],
  at: Int,
) {
  require is_spreadable(layout, longest, most, times)

  spec later = delayed(layout.stretches, longest, times)
  claim count_before(layout.stretches, at, later) == count_before(layout.stretches, at, times)

  if 0 <= at < layout.stretches.size {
    cut = layout.stretches[at].start
    split = count_before(layout.stretches, at, times)
    prove every i, time in later { (time < cut) == (i < split) } by {
      stays_in_stretch(layout, longest, most, times, i)
      is_counted(layout, times, i, at)
    }

    count_of_first(later, split, cut)
  }
}

proof fn delayed_keep_limit(layout: Layout, longest: Silence, most: [Count], times: [Int]) {
  require is_spreadable(layout, longest, most, times), layout.longest_silence == longest

  spec later = delayed(layout.stretches, longest, times)
  claim layout.has_short_silences(later)

  prove every i in 0..later.size { silence_after(layout.stretches, later, i) <= longest } by {
    stays_in_stretch(layout, longest, most, times, i)
    if i + 1 < times.size { stays_in_stretch(layout, longest, most, times, i + 1) }
  }

  if times.size > 0 {
    stays_in_stretch(layout, longest, most, times, 0)
    delay_is_bounded(layout, longest, most, times, 0, layout.all_ticks)
  }
}

proof fn counts_can_be_spread(layout: Layout, longest: Silence, most: [Count]) {
  require layout.longest_silence == longest
  require any packed: Schedule { is_spreadable(layout, longest, most, packed.times) }
  claim can_be_spread(layout, most)

  prove every packed: Schedule {
    if is_spreadable(layout, longest, most, packed.times) { can_be_spread(layout, most) }
  } by {
    delaying_spreads(layout, longest, most, packed.times, Schedule {
      times: delayed(layout.stretches, longest, packed.times),
    })
  }
}

proof fn delaying_spreads(
  layout: Layout,
  longest: Silence,
  most: [Count],
  times: [Int],
  later: Schedule,
) {
  require is_spreadable(layout, longest, most, times), layout.longest_silence == longest
  require later.times == delayed(layout.stretches, longest, times)
  claim can_be_spread(layout, most)

  prove every j in 0..times.size {
    every i in 0..j { later.times[j] - later.times[i] >= layout.gap }
  } by {
    delayed_keep_gap(layout, longest, most, times, i, j)
  }

  prove every i, time in later.times { is_covered(layout.stretches, time) } by {
    stays_in_stretch(layout, longest, most, times, i)
  }

  prove every at, bound in most {
    layout.sent + count_before(layout.stretches, at, later.times) == bound
  } by {
    delayed_keep_counts(layout, longest, most, times, at)
  }

  delayed_keep_limit(layout, longest, most, times)
}
