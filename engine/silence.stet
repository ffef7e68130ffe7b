// Decides whether a count fits with a limit on silence.
//
// However the prompts are shared among the stretches, the limit can be kept if the gap can, each
// run of stretches has enough prompts for its open time, and none is crowded. Those are bounds on
// differences, like a quota's, but there's one for every run, so each kind is applied in one pass.

part of fit

// Returns the smallest limit on silence that a count can keep, if it fits without one.
pub fn smallest_limit(layout: Layout, count: Count) -> Silence {
  first_passing_i128(0, max(layout.all_ticks, 1), longest => {
    most_prompts(layout.with_longest_silence(longest), count) == count
  })
}

// Lowers the bounds to what the open time, the gap and the limit on silence allow. Returns false if
// the limit can't be kept within them.
fn spread(layout: Layout, edit most: [Count]) -> Bool {
  pack(layout, edit most)
  longest = layout.longest_silence else return true

  // Unless the limit is below the gap, the second pass changes nothing. If it is, the first leaves
  // at most a prompt for each stretch. Either way, the passes don't depend on the count.
  loop {
    packed = copy most
    thin_crowded_runs(layout, longest, edit most)
    if not save_enough_prompts(layout, longest, edit most) { return false }
    if most == packed { return true }
    pack(layout, edit most)
  }
}

// If the limit is below the gap, closed time has to make up the difference between two prompts. A
// run of stretches that has too little of it can only have one.
fn thin_crowded_runs(layout: Layout, longest: Silence, edit most: [Count]) {
  if longest >= layout.gap { return }

  var first = 0
  for last in 0..layout.stretches.size {
    while layout.closed_between(first, last) >= layout.gap - longest { first += 1 }
    if most[last + 1] - most[first] > 1 { most[last + 1] = most[first] + 1 }
  }
}

// A run of stretches needs a prompt for every `longest` of its ticks, so this lowers each bound to
// leave enough for the runs that start there. Returns false if there aren't enough in all.
fn save_enough_prompts(layout: Layout, longest: Silence, edit most: [Count]) -> Bool {
  left = layout.ticks_left

  // Of the runs that start at one place, the one that ends here is the shortest of prompts.
  var end = layout.stretches.size
  for at in reverse 1..layout.stretches.size {
    spare = most[end] - (left[at] - left[end]) / longest
    if spare < layout.sent { return false }
    if most[at] < spare { end = at } else { most[at] = Int(spare) }
  }

  // The current silence has already begun, and its first tick needs no prompt.
  layout.all_ticks - left[0] <= longest
    and (layout.all_ticks - 1 - left[end]) / longest <= most[end] - layout.sent
}
