// Decides whether a count fits with a limit on silence.
//
// However the prompts are shared among the stretches, the limit can be kept if the gap can, each
// run of stretches has enough prompts for its open time, and none is crowded. Those are bounds on
// differences, like a quota's, but there's one for every run, so each kind is applied in one pass.

part of fit

// Returns the smallest limit on silence that a count can keep, if it fits without one.
pub fn smallest_limit(layout: Layout, count: Count) -> Silence {
  proved require layout.fits(count)
  claim every longest: Silence { layout.fits_with(count, longest) == (longest >= result) }
  claim never panics

  proof longer_limits_fit(layout)
  first_passing_i128(0, max(layout.all_ticks, 1), longest => count_can_keep(layout, count, longest))
}

fn count_can_keep(layout: Layout, count: Count, longest: Silence) -> Bool {
  claim result == layout.fits_with(count, longest)

  most_prompts(layout.with_longest_silence(longest), count) == count
}

// Lowers the bounds to what the open time, the gap and the limit on silence allow. Returns false if
// the limit can't be kept within them.
fn spread(layout: Layout, edit most: [Count]) -> Bool {
  proved require are_ready(layout, most)
  claim if result {
    is_lowered(layout, old most, most) and can_be_spread(layout, most)
  }

  claim result or allow_none(layout, old most)

  pack(layout, edit most)
  longest = layout.longest_silence else return true

  // Unless the limit is below the gap, the second pass changes nothing. If it is, the first leaves
  // at most a prompt for each stretch. Either way, the passes don't depend on the count.
  loop {
    decreases most.sum()
    invariant is_lowered(layout, old most, most)
    invariant any tight: Schedule {
      are_counts_of(layout, most, tight.times) and is_tight(layout, tight.times)
    }

    packed = copy most
    thin_crowded_runs(layout, longest, edit most)
    spec thinned = most
    if not save_enough_prompts(layout, longest, edit most) { return false }
    if most == packed {
      prove most == thinned
      proof counts_can_be_spread(layout, longest, most)
      return true
    }

    spec saved = most
    pack(layout, edit most)
    proof lower_has_less(saved, packed)
    proof lower_has_less(most, saved)
  }
}

// If the limit is below the gap, closed time has to make up the difference between two prompts. A
// run of stretches that has too little of it can only have one.
fn thin_crowded_runs(layout: Layout, longest: Silence, edit most: [Count]) {
  proved require are_ready(layout, most), layout.longest_silence == longest
  proved require any packed: Schedule { are_counts_of(layout, most, packed.times) }
  claim is_lowered(layout, old most, most)
  claim if most == old most { is_uncrowded(layout, longest, most, layout.stretches.size) }

  if longest >= layout.gap { return }

  var first = 0
  for last in 0..layout.stretches.size {
    invariant 0 <= first <= last and is_lowered(layout, old most, most)
    invariant first == 0
      or last == layout.stretches.size
      or not is_cramped(layout, longest, first - 1, last)
    invariant if most == old most { is_uncrowded(layout, longest, old most, last) }

    while layout.closed_between(first, last) >= layout.gap - longest {
      decreases last - first
      invariant 0 <= first <= last
        and (first == 0 or not is_cramped(layout, longest, first - 1, last))

      first += 1
    }

    spec before = most
    if most[last + 1] - most[first] > 1 { most[last + 1] = most[first] + 1 }
    proof {
      thinning_keeps_bounds(layout, longest, before, most, first, last)
      later_has_less(layout, last, last + 1)
      if most == old most {
        prove before == most
        longest_run_speaks_for_all(layout, longest, old most, first, last)
      }
    }
  }
}

// A run of stretches needs a prompt for every `longest` of its ticks, so this lowers each bound to
// leave enough for the runs that start there. Returns false if there aren't enough in all.
fn save_enough_prompts(layout: Layout, longest: Silence, edit most: [Count]) -> Bool {
  proved require are_ready(layout, most), layout.longest_silence == longest
  claim if result {
    is_lowered(layout, old most, most) and has_enough(layout, longest, most)
  }

  claim result or allow_none(layout, old most)

  left = layout.ticks_left

  // Of the runs that start at one place, the one that ends here has the fewest prompts to spare.
  var end = layout.stretches.size
  for at in reverse 1..layout.stretches.size {
    invariant min(at, layout.stretches.size) <= end <= layout.stretches.size
      and is_lowered(layout, old most, most)

    // Each run that starts in a later stretch already has enough prompts.
    invariant has_enough_from(layout, longest, most, at, end)

    proof later_has_less(layout, at, end)
    spare = most[end] - (left[at] - left[end]) / longest
    proof spare_is_a_bound(layout, longest, most, at, end, spare)
    spec before = most
    spec tightest = end
    if spare < layout.sent { return false }
    if most[at] < spare { end = at } else { most[at] = Int(spare) }
    proof saving_leaves_enough(layout, longest, before, most, at, tightest, end, spare)
  }

  proof first_run_decides(layout, longest, most, end)

  // The current silence has already begun, and its first tick needs no prompt.
  layout.all_ticks - left[0] <= longest
    and (layout.all_ticks - 1 - left[end]) / longest <= most[end] - layout.sent
}
