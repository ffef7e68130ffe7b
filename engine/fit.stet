// Decides whether a count fits, without counting schedules. The time that it takes doesn't depend
// on the count, so a count that's far too large is refused at once.
//
// Every rule bounds the difference between the numbers of prompts before two times. That makes the
// largest count a shortest-path problem, and it means that the counts which fit form one range.

part silence
part specs/fit, specs/rounds, specs/silence
part proofs/fit, proofs/rounds, proofs/silence, proofs/spreading

import ../moments { Count, Refusal, Silence, Span }
import ./layout {
  Layout, Budget, are_in_order, are_placed, count_before, count_inside, is_covered, keeps_budget,
  closed_from, later_has_less, longer_limits_fit, silence_after, start_of, ticks_at, ticks_from,
  ticks_in_stretch, ticks_run_down,
}
import ./rules { Schedule }

// Says why a layout has no schedule of `count` prompts, counting those that were sent, or
// returns none if it has one.
pub fn refusal(layout: Layout, count: Count) -> Refusal? {
  claim (result is none) == layout.fits(count) by { counts_form_a_range(layout, count) }
  claim if result is some(:too_many(largest)) {
    largest < count and layout.fits(largest) and every other: Count {
      if layout.fits(other) { other <= largest }
    }
  }

  claim if result is some(:too_few(smallest)) {
    smallest > count and layout.fits(smallest) and every other: Count {
      if layout.fits(other) { other >= smallest }
    }
  }

  claim if result is some(:quota_unmet(index, largest)) {
    index < layout.budgets.size
      and layout.falls_short(index, largest - layout.sent_by_quota[index])
      and every other: Count { not layout.fits(other) }
  }

  claim if result is some(:limit_too_short(smallest)) { is_least_to_keep(layout, smallest) }
  claim never panics

  largest = most_prompts(layout, Int.max_value()) else return why_nothing_fits(layout)
  if largest < count { return :too_many(largest) }
  if most_prompts(layout, count) is not none { return none }
  :too_few(first_passing(count, largest, tried => most_prompts(layout, tried) is not none))
}

// The quotas are judged first, as if there were no limit on silence.
fn why_nothing_fits(layout: Layout) -> Refusal {
  proved require every count: Count { not layout.fits(count) }
  claim match result {
    :quota_unmet(index, largest) => index < layout.budgets.size
      and layout.falls_short(index, largest - layout.sent_by_quota[index])
    :limit_too_short(smallest) => is_least_to_keep(layout, smallest)
    else => false
  }

  proof longer_limits_fit(layout)
  longest = layout.longest_silence else return unmet_quota(layout)
  if not can_keep(layout, none) { return unmet_quota(layout.with_longest_silence(none)) }

  // No silence is longer than all the open time.
  prove can_be_kept(layout, max(layout.all_ticks, longest)) and not can_be_kept(layout, longest)
  smallest = first_passing_i128(longest, layout.all_ticks, tried => can_keep(layout, tried))
  prove longest < smallest
    and can_be_kept(layout, smallest)
    and not can_be_kept(layout, smallest - 1)
  :limit_too_short(smallest)
}

// Returns true if some count fits with this limit on silence.
fn can_keep(layout: Layout, longest: Silence?) -> Bool {
  claim result == can_be_kept(layout, longest)

  most_prompts(layout.with_longest_silence(longest), Int.max_value()) is not none
}

// Returns true if some count fits, once the minimum at `index` is lowered and the later ones are
// taken away.
fn can_meet(layout: Layout, index: Size, at_least: Count) -> Bool {
  require index < layout.budgets.size, at_least <= layout.budgets[index].at_least
  claim result == layout.can_meet(index, at_least)

  lowered = layout.with_minimums_up_to(index, at_least)
  prove every schedule: Schedule {
    if lowered.allows(schedule.times) { lowered.fits(lowered.sent + schedule.times.size) }
  }

  most_prompts(lowered, Int.max_value()) is not none
}

// Finds the first minimum that's out of reach, in a layout whose budgets can't all be met.
fn unmet_quota(layout: Layout) -> Refusal {
  proved require layout.longest_silence is none, every count: Count { not layout.fits(count) }
  claim result is :quota_unmet(index, largest)
    and index < layout.budgets.size
    and layout.falls_short(index, largest - layout.sent_by_quota[index])

  proof minimums_run_out(layout)
  quota = first_passing(-1, layout.budgets.size - 1, index => {
    not can_meet(layout, index, layout.budgets[index].at_least)
  })

  // A minimum of 0 could be met, so the one that can't is above that.
  proof next_minimum_starts_at_zero(layout, quota)
  prove layout.can_meet(quota, 0)
  prove not layout.can_meet(quota, layout.budgets[quota].at_least)
  :quota_unmet(quota, layout.sent_by_quota[quota] + largest_minimum(layout, quota))
}

// Returns the most that a budget can ask for, if what it does ask for is out of reach.
fn largest_minimum(layout: Layout, index: Size) -> Count {
  proved require index < layout.budgets.size, layout.budgets[index].at_least > 0
  proved require layout.can_meet(index, 0),
    not layout.can_meet(index, layout.budgets[index].at_least)
  claim layout.falls_short(index, result)

  asked = layout.budgets[index].at_least
  first_passing(0, asked, at_least => not can_meet(layout, index, at_least)) - 1
}

// Searches between a number that fails a test and a larger one that passes it.
fn first_passing(failing: Int, passing: Int, passes: fn(Int) -> Bool) -> Int {
  Int(first_passing_i128(failing, passing, tried => passes(Int(tried))))
}

fn first_passing_i128(failing: i128, passing: i128, passes: fn(i128) -> Bool) -> i128 {
  var low = failing, high = passing
  while high - low > 1 {
    middle = low + (high - low) / 2
    if passes(middle) { high = middle } else { low = middle }
  }

  high
}

// Returns the largest count up to `ceiling` that fits, or none if none of them do.
fn most_prompts(layout: Layout, ceiling: Count) -> Count? {
  claim if result is some(largest) { largest <= ceiling and layout.fits(largest) }
  claim every count in 0..=ceiling {
    if layout.fits(count) { result is some(largest) and count <= largest }
  }

  if ceiling < layout.sent { return none }

  // most[i] is an upper bound on the prompts before stretch i, counting those that were sent. The
  // rules take turns to lower these. Once no rule can, they're the counts of a valid schedule.
  var most = List.filled(layout.stretches.size + 1, ceiling)

  // As in Bellman-Ford, a shortest path uses each budget at most once. So if the bounds are still
  // falling after a round for each budget, the budgets contradict each other.
  for _round in 0..layout.budgets.size + 1 {
    invariant every bound in most { layout.sent <= bound <= ceiling }
    invariant every schedule: Schedule {
      if is_within(layout, ceiling, schedule.times) { are_bounds(layout, most, schedule.times) }
    }

    // If any schedule fits, each round settles more of the bounds, so few rounds are needed.
    invariant every schedule: Schedule {
      if is_within(layout, ceiling, schedule.times) { has_settled(layout, ceiling, most, _round) }
    }

    spec start = most
    if not spread(layout, edit most) { return none }
    if layout.budgets.all(budget => budget.allows(most[budget.end] - most[budget.first])) {
      return most[layout.stretches.size]
    }

    spec packed = most
    for budget in layout.budgets {
      if most[budget.end] - layout.sent < budget.at_least { return none }
      inside = most[budget.end] - most[budget.first]
      if inside > budget.at_most {
        most[budget.end] = most[budget.first] + budget.at_most
      } else if inside < budget.at_least {
        most[budget.first] = most[budget.end] - budget.at_least
      }
    }

    proof round_settles_one(layout, ceiling, start, packed, most, _round)
  }

  none
}

// Lowers the bounds to what the open time and the gap allow, by placing each prompt as early as it
// can go.
fn pack(layout: Layout, edit most: [Count]) {
  require most.size == layout.stretches.size + 1
  proved require every bound in most { bound >= layout.sent }
  claim every i, bound in most { layout.sent <= bound <= (old most)[i] }
  claim any packed: Schedule {
    are_counts_of(layout, most, packed.times) and is_tight(layout, packed.times)
  }

  claim every schedule: Schedule {
    if layout.allows(schedule.times) and are_bounds(layout, old most, schedule.times) {
      are_bounds(layout, most, schedule.times)
    }
  }

  for at in reverse 0..layout.stretches.size { most[at] = min(most[at], most[at + 1]) }

  most[0] = layout.sent
  var earliest = i128(Int.min_value())
  spec var packed: List<Int> = []
  for at, stretch in layout.stretches {
    invariant every i in at..layout.stretches.size { most[i] <= most[i + 1] }

    // The bounds so far are the counts of a real schedule, and no other is ahead of it.
    invariant is_packed_up_to(layout, most, at, packed, earliest)
    invariant every schedule: Schedule {
      if layout.allows(schedule.times) and are_bounds(layout, old most, schedule.times) {
        are_bounds(layout, most, schedule.times)
          and is_not_before(schedule.times, most[at] - layout.sent, earliest)
      }
    }

    first = max(earliest, stretch.start)
    room = if first < stretch.end { (stretch.end - 1 - first) / layout.gap + 1 } else { 0 }
    taken = Count(Int(min(room, most[at + 1] - most[at])))
    prove every schedule: Schedule {
      if layout.allows(schedule.times) and are_bounds(layout, old most, schedule.times) {
        layout.sent + count_before(layout.stretches, at + 1, schedule.times) <= most[at] + taken
          and is_not_before(
            schedule.times,
            most[at] + taken - layout.sent,
            first + taken * layout.gap,
          )
      }
    } by {
      counted_come_first(schedule.times, layout.gap, stretch.start)
      packing_stays_ahead(
        layout.stretches,
        layout.gap,
        at,
        schedule.times,
        most[at] - layout.sent,
        first,
        taken,
      )
    }

    spec before = most
    most[at + 1] = most[at] + taken
    proof pack_one_more(layout, before, most, at, packed, earliest, first, taken)
    proof packing_stays_tight(layout, at, packed, earliest, first, taken)
    spec packed = packed + evenly_spaced(first, layout.gap, taken)
    earliest = first + i128(taken) * layout.gap
  }
}
