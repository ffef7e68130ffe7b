// Lemmas which show that a schedule that keeps the limit on silence has enough prompts in each run
// of stretches, and crowds none.

part of fit

proof fn lower_has_less(lower: [Count], higher: [Count]) {
  require are_lower(lower, higher)
  claim 0 <= lower.sum() <= higher.sum()
  claim lower == higher or lower.sum() < higher.sum()

  if lower.size > 0 {
    lower_has_less(lower[..lower.size - 1], higher[..lower.size - 1])
  }
}

// A time comes before a stretch just when it's among those that are counted there.
proof fn is_counted(layout: Layout, times: [Int], index: Int, at: Int) {
  require are_placed(layout.stretches, layout.gap, times), 0 <= index < times.size
  require 0 <= at <= layout.stretches.size
  claim (index < count_before(layout.stretches, at, times))
    == (times[index] < start_of(layout.stretches, at))
  claim (index < count_before(layout.stretches, at, times))
    == (ticks_at(layout.stretches, times, index) > layout.ticks_left[at])
}

// The time between two prompts is their silence, and the closed time between their stretches.
proof fn wait_adds_up(layout: Layout, times: [Int], index: Int) {
  require are_placed(layout.stretches, layout.gap, times), 0 <= index < times.size - 1

  spec stretches = layout.stretches
  spec first = stretch_of(stretches, times[index])
  spec last = stretch_of(stretches, times[index + 1])
  claim 0 <= first <= last < stretches.size
  claim times[index + 1] - times[index]
    == silence_after(stretches, times, index)
      + closed_from(stretches, first)
      - closed_from(stretches, last)

  ticks_in_stretch(stretches, first, times[index])
  ticks_in_stretch(stretches, last, times[index + 1])
}

proof fn cramped_run_has_one(
  layout: Layout,
  longest: Silence,
  times: [Int],
  first: Int,
  last: Int,
) {
  require layout.allows(times), layout.longest_silence == longest
  require 0 <= first <= last < layout.stretches.size, is_cramped(layout, longest, first, last)

  spec index = count_before(layout.stretches, first, times)
  claim count_before(layout.stretches, last + 1, times) <= index + 1

  if count_before(layout.stretches, last + 1, times) > index + 1 {
    is_counted(layout, times, index, first)
    is_counted(layout, times, index + 1, last + 1)
    wait_adds_up(layout, times, index)
    later_has_less(layout, first, stretch_of(layout.stretches, times[index]))
    later_has_less(layout, stretch_of(layout.stretches, times[index + 1]), last)
  }
}

proof fn thinning_keeps_bounds(
  layout: Layout,
  longest: Silence,
  before: [Count],
  after: [Count],
  first: Int,
  last: Int,
) {
  require are_ready(layout, before), layout.longest_silence == longest
  require 0 <= first <= last < layout.stretches.size, is_cramped(layout, longest, first, last)
  require is_capped(before, after, last + 1, before[first] + 1)
  claim is_lowered(layout, before, after)

  prove every schedule: Schedule {
    if layout.allows(schedule.times) and are_bounds(layout, before, schedule.times) {
      are_bounds(layout, after, schedule.times)
    }
  } by {
    cramped_run_has_one(layout, longest, schedule.times, first, last)
  }
}

proof fn longest_run_speaks_for_all(
  layout: Layout,
  longest: Int,
  most: [Count],
  first: Int,
  last: Int,
) {
  require are_ready(layout, most), 0 <= first <= last < layout.stretches.size
  require any packed: Schedule { are_counts_of(layout, most, packed.times) }
  require first == 0 or not is_cramped(layout, longest, first - 1, last)
  require is_uncrowded(layout, longest, most, last), most[last + 1] - most[first] <= 1
  claim is_uncrowded(layout, longest, most, last + 1)

  prove every other in 0..=last {
    if is_cramped(layout, longest, other, last) { most[other] >= most[first] }
  } by {
    if other < first { later_has_less(layout, other, first - 1) }
  }
}

proof fn silences_add_up(layout: Layout, longest: Silence, times: [Int], index: Int, steps: Int) {
  require layout.goes_on_in_time(times), layout.longest_silence == longest
  require index >= 0, steps >= 0, index + steps <= times.size
  claim ticks_at(layout.stretches, times, index) - ticks_at(layout.stretches, times, index + steps)
    <= steps * longest

  if steps > 0 { silences_add_up(layout, longest, times, index, steps - 1) }
}

proof fn run_needs_prompts(layout: Layout, longest: Silence, times: [Int], at: Int, end: Int) {
  require layout.allows(times),
    layout.longest_silence == longest,
    0 <= at <= end <= layout.stretches.size

  spec before = if at == 0 { 0 } else { count_before(layout.stretches, at, times) }
  spec after = count_before(layout.stretches, end, times)
  spec ticks =
    (if at == 0 { layout.all_ticks - 1 } else { layout.ticks_left[at] }) - layout.ticks_left[end]
  claim ticks / longest <= after - before

  if after < times.size { is_counted(layout, times, after, end) }
  if before > 0 {
    is_counted(layout, times, before - 1, at)
    silences_add_up(layout, longest, times, before - 1, after - before + 1)
  } else {
    silences_add_up(layout, longest, times, 0, after)
    if at > 0 {
      ticks_run_down(
        layout.stretches,
        start_of(layout.stretches, 0),
        start_of(layout.stretches, at),
      )
    }
  }
}

proof fn spare_is_a_bound(
  layout: Layout,
  longest: Silence,
  most: [Count],
  at: Int,
  end: Int,
  spare: Int,
) {
  require are_ready(layout, most), layout.longest_silence == longest, 1 <= at <= end < most.size
  require spare == most[end] - (layout.ticks_left[at] - layout.ticks_left[end]) / longest
  claim every schedule: Schedule {
    if layout.allows(schedule.times) and are_bounds(layout, most, schedule.times) {
      layout.sent <= layout.sent + count_before(layout.stretches, at, schedule.times) <= spare
    }
  } by {
    run_needs_prompts(layout, longest, schedule.times, at, end)
  }
}

proof fn saving_leaves_enough(
  layout: Layout,
  longest: Silence,
  before: [Count],
  after: [Count],
  at: Int,
  end: Int,
  new_end: Int,
  spare: Int,
) {
  require are_ready(layout, before), 1 <= at < end < before.size
  require has_enough_from(layout, longest, before, at + 1, end)
  require spare == before[end] - (layout.ticks_left[at] - layout.ticks_left[end]) / longest
  require is_capped(before, after, at, spare), new_end == if before[at] < spare { at } else { end }
  claim has_enough_from(layout, longest, after, at, new_end)

  least = coverage(layout, longest, before, end)
  prove least <= layout.ticks_left[at] + (spare - layout.sent + 1) * longest < least + longest
}

proof fn first_run_decides(layout: Layout, longest: Silence, most: [Count], end: Int) {
  require are_ready(layout, most), layout.longest_silence == longest, 0 <= end < most.size
  require has_enough_from(layout, longest, most, 1, end)

  spec ticks = layout.all_ticks - 1 - layout.ticks_left[end]
  spec is_enough = layout.all_ticks - layout.ticks_left[0] <= longest
    and ticks / longest <= most[end] - layout.sent
  claim if is_enough { has_enough(layout, longest, most) } else { allow_none(layout, most) }

  prove every schedule: Schedule {
    if layout.allows(schedule.times) and are_bounds(layout, most, schedule.times) { is_enough }
  } by {
    run_needs_prompts(layout, longest, schedule.times, 0, end)
  }
}
