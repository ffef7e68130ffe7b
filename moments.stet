// Picks well-separated random times within irregular availability, so that every valid schedule is
// equally likely.
//
// A time is a whole number of ticks. What a tick is, and where 0 falls, is up to the caller.

pub module

part specs/moments, proofs/moments

import big { Nat }
import random
import ./engine/counting
import ./engine/curves { Curve, Curves, Time, shape_of }
import ./engine/deadlines
import ./engine/fit
import ./engine/layout { Layout, fitting_leaves_time }
import ./engine/rules { Schedule }
import ./engine/shapes { Shape }
import ./engine/uniform

// The ticks from `start` up to, but not including, `end`.
pub data Span { start: Int, end: Int } where start <= end

pub fn Span.has(self, time: Int) -> Bool { @start <= time < @end }

pub type Count = Int where it >= 0
pub type Gap = Int where it >= 1

// A number of open ticks without a prompt. One window can hold more ticks than the largest Int.
pub type Silence = i128 where it >= 1

// Bounds on how many of a schedule's prompts fall in one part of the day.
pub data Quota { part: Span, at_least: Count = 0, at_most: Count? = none }
  where at_least <= (at_most else at_least)

// What a schedule has to satisfy. The lists can be in any order, and their spans can overlap.
pub data Plan {
  windows: List<Span>,
  count: Count,
  // The least distance between two prompts. With a gap of 60, ticks 100 and 160 are far enough
  // apart.
  gap: Gap,
  // Times that are closed, even inside a window.
  blackouts: List<Span> = [],
  quotas: List<Quota> = [],
  // The most open ticks from one prompt up to the next, before the first, or from the last one on.
  // Closed time neither adds to a silence nor ends it.
  longest_silence: Silence? = none,
}

// Why a plan has no valid schedule. Each count here includes the prompts that were already sent.
pub type Refusal =
  // The count can't fit. This is the largest one that can.
  | too_many(largest: Count)
  // The quotas, the limit on silence or the prompts already sent call for more than the count. This
  // is the smallest count that fits.
  | too_few(smallest: Count)
  // No count meets the quotas. This is the index of the first one whose minimum can't be met along
  // with the minimums before it, and the largest `at_least` that it could have.
  | quota_unmet(quota: Size, largest: Count)
  // No count keeps the limit on silence. This is the smallest limit that some count could keep.
  | limit_too_short(smallest: Silence)

Refusal is Shown {
  fn text(self) -> Text {
    match self {
      :too_many(largest) => "the count is too large: the most that can fit is {largest}"
      :too_few(smallest) => "the count is too small: it has to be at least {smallest}"
      :quota_unmet(quota, largest) => "quota {quota} can't be met: the most it can get is {largest}"
      :limit_too_short(smallest) =>
        "the longest silence is too short: it has to be at least {smallest}"
    }
  }
}

// Draws a valid schedule, using the system's randomness. Its times are in order.
pub fn Plan.draw(self) -> List<Int> fails Refusal uses Random {
  claim if succeeds { rules.is_valid(self, [], Int.min_value(), result) }
  claim succeeds == rules.fits(self, [], Int.min_value(), @count)
  claim if fails refusal { rules.is_right(refusal, self, [], Int.min_value()) }

  // It's one draw among all the valid schedules.
  claim if succeeds { is_one_draw(self, [], Int.min_value(), result) }

  @schedules().draw()
}

// Draws the rest of a schedule, and returns just the new times, in order. None is before `from`.
// On every call, pass the later of the current time and the end of any snooze, unless that snooze
// is a blackout in the plan.
//
// The prompts in `sent` count toward the plan's count and quotas, and every new time is at least
// the gap after all of them. They can be in any order, and don't have to obey the plan themselves.
//
// The current silence runs from the latest of them, or from the first open tick if there are none.
// Open time before `from` counts toward it, so make a snooze a blackout too if it shouldn't.
pub fn Plan.redraw(self, sent: [Int], from: Int) -> List<Int> fails Refusal uses Random {
  claim if succeeds { rules.is_valid(self, sent, from, result) }
  claim succeeds == rules.fits(self, sent, from, @count)
  claim if fails refusal { rules.is_right(refusal, self, sent, from) }

  // Whatever was sent, a redraw never crowds anyone, or takes them over the count.
  claim if succeeds {
    all = result + sent
    all.size <= @count and every i, time in result {
      every j, other in all { i == j or (time - other).abs() >= @gap }
    }
  }

  // From the latest prompt on, nobody has more open time than the limit with no prompt in it.
  claim if succeeds and @longest_silence is some(longest) {
    every quiet: Span {
      if rules.is_quiet(quiet, sent, result) {
        rules.open_ticks(self, quiet.start, quiet.end) <= longest
      }
    }
  } by {
    rules.quiet_spans_are_short(self, sent, result)
  }

  // It's one draw among all the ways to finish.
  claim if succeeds { is_one_draw(self, sent, from, result) }

  @schedules(sent, from).draw()
}

// Adds a blackout to the plan, even if the call is refused, and returns the times that are now to
// come, in order. `to_come` has those that were drawn earlier and haven't been sent, in order.
// `sent` is as in `redraw`. For `from`, as on every call, pass the later of the current time and
// the end of any snooze, unless that snooze is a blackout in the plan.
//
// Those times stay as they are if they're a valid way to finish the plan, and the blackout misses
// them. Otherwise this is a redraw.
//
// Under a limit on silence, a blackout can allow schedules that the limit ruled out. Then even
// times that it misses sometimes move to one of those, so that all schedules stay equally likely.
pub fn Plan.block_out(
  edit self,
  blackout: Span,
  sent: [Int],
  from: Int,
  to_come: [Int],
) -> List<Int> fails Refusal uses Random {
  claim identical(self, Plan { ..old self, blackouts: @blackouts })
  claim @blackouts == old @blackouts + [blackout]
  claim if succeeds { rules.is_valid(self, sent, from, result) }
  claim succeeds == rules.fits(self, sent, from, @count)
  claim if fails refusal { rules.is_right(refusal, self, sent, from) }

  // Nobody is prompted during this blackout, or one that came before it.
  claim if succeeds {
    every time in result {
      every closed in old @blackouts + [blackout] { time < closed.start or time >= closed.end }
    }
  }

  spec is_missed = rules.is_valid(old self, sent, from, to_come)
    and every time in to_come { time < blackout.start or time >= blackout.end }

  // Times that are missed can only move to a schedule that the limit on silence used to rule out.
  claim if is_missed {
    succeeds and (result == to_come or not rules.has_short_silences(old self, sent, result))
  }

  claim if is_missed and @longest_silence is none { succeeds and result == to_come }

  // Otherwise there's one redraw, and missed times take its place just if it was valid before.
  claim if succeeds and not (is_missed and @longest_silence is none) {
    Plan.redraw.calls.size == 1
      and any Plan.redraw(plan, past, start) returned drawn {
        is_kept = is_missed and rules.is_valid(old self, sent, from, drawn)
        expected = if is_kept { to_come } else { drawn }
        identical(plan, self) and past == sent and start == from and result == expected
      }
  }

  earlier_plan = copy self
  @blackouts.push(blackout)

  can_stay =
    rules.passes(earlier_plan, sent, from, to_come) and not to_come.any(time => blackout.has(time))
  if not can_stay { return @redraw(sent, from) }
  proof rules.missed_times_stay_valid(earlier_plan, self, blackout, sent, from, to_come)
  if @longest_silence is none { return to_come }

  // A redraw gives the newly allowed schedules their share. If it picks any other, `to_come` can
  // stand in for it, since that was drawn evenly from among the same ones.
  drawn = @redraw(sent, from)
  if rules.passes(earlier_plan, sent, from, drawn) { to_come } else { drawn }
}

// Returns the smallest limit on silence that the plan's count can keep, whatever limit it has now.
// Fails if it has no schedule even without one. `sent` and `from` are as in `redraw`.
pub fn Plan.smallest_limit(self, sent: [Int] = [], from: Int = Int.min_value()) -> Silence
    fails Refusal {
  // The plan has a valid schedule with this limit or a longer one, and with no other.
  claim if succeeds {
    every longest: Silence {
      rules.fits_with(self, sent, from, @count, longest) == (longest >= result)
    }
  }

  claim succeeds == rules.fits_with(self, sent, from, @count, none)
  claim if fails refusal {
    rules.is_right(refusal, Plan { ..self, longest_silence: none }, sent, from)
  }

  claim terminates
  claim never panics

  layout = Layout(Plan { ..self, longest_silence: none }, sent, from)
  if fit.refusal(layout, @count) is some(reason) { fail reason }
  fit.smallest_limit(layout, @count)
}

// All the valid schedules of a plan, or all the ways to finish one. There's at least one.
pub type Schedules {
  pub readonly plan: Plan,
  pub readonly sent: List<Int>,
  pub readonly from: Int,
  curves: Curves,
  curve: Curve,
  // The valid schedules are this many of the curve's. Any that come after them begin too late.
  valid: Nat,
}
  claim @curves.gap == @plan.gap
  claim counts_valid(shape_of(@curve, @curves.shapes), @valid.value(), @plan, @sent, @from)

// Counts the valid schedules, or fails if there are none. With `sent` and `from`, it counts those
// that `redraw` chooses among.
pub fn Plan.schedules(self, sent: [Int] = [], from: Int = Int.min_value()) -> Schedules
    fails Refusal {
  claim if succeeds {
    identical(result.plan, self) and result.sent == sent and result.from == from
  }

  claim succeeds == rules.fits(self, sent, from, @count)
  claim if fails refusal { rules.is_right(refusal, self, sent, from) }
  claim terminates

  layout = Layout(self, sent, from)
  if fit.refusal(layout, @count) is some(reason) { fail reason }

  var curves = Curves(@gap)
  curve = counting.build(edit curves, layout, @count - sent.size)
    else panic("a count that fits has a schedule")
  proof fitting_leaves_time(layout, @count)
  deadline = deadlines.for_first_prompt(layout)
  valid = curves.total_by(curve, deadline).magnitude
  proof valid_come_first(shape_of(curve, curves.shapes), layout, @count - sent.size, deadline)
  Schedules { plan: self, sent, from, curves, curve, valid }
}

// Returns exactly how many schedules there are.
pub fn Schedules.total(self) -> Nat {
  claim result.value() == @size() and @size() >= 1

  proof has_a_position(self)
  @valid
}

// Returns the schedule at this position in dictionary order, counting from 0, or none if there
// aren't that many. Its times are in order.
pub fn Schedules.get(self, position: Nat) -> List<Int>? {
  // Each position below the total has a valid schedule, and no two have the same one.
  claim (result is not none) == (position.value() < @size())
  claim if result is some(times) {
    rules.is_valid(@plan, @sent, @from, times) and @position_of(times) == position.value()
  }

  // No valid schedule is left out.
  claim every schedule: Schedule {
    if rules.is_valid(@plan, @sent, @from, schedule.times) {
      0 <= @position_of(schedule.times) < @size()
        and if @position_of(schedule.times) == position.value() {
          result is some(times) and times == schedule.times
        }
    }
  } by {
    if rules.is_valid(@plan, @sent, @from, schedule.times) {
      valid_has_position(self, schedule)
      if result is some(times) {
        shapes.numbers_are_in_order(
          shape_of(@curve, @curves.shapes),
          @plan.gap,
          times,
          schedule.times,
        )
      }
    }
  }

  claim terminates

  if position.compare(@valid) >= 0 { return none }
  later = @curves.total(@curve).sub(position.add(Nat.from_u64(1)).to_integer())
  times = @curves.schedule(@curve, @plan.count - @sent.size, later)

  // The check can't fail. It stays as a second line of defense.
  prove rules.is_valid(@plan, @sent, @from, times)
  if not rules.passes(@plan, @sent, @from, times) {
    panic("a schedule broke the rules of its plan")
  }

  times
}

// Draws one of the schedules, each equally likely, using the system's randomness.
pub fn Schedules.draw(self) -> List<Int> uses Random {
  claim rules.is_valid(@plan, @sent, @from, result)
  claim @is_at_random_position(result)

  @draw_from(() => Random.bytes(8).load_le64(0))
}

// Draws in a way that a seed repeats. Anyone who knows the seed can predict the times, and a
// generator can't reach more schedules than it has seeds.
pub fn Schedules.draw_seeded(self, edit rng: random.Rng) -> List<Int> {
  claim rules.is_valid(@plan, @sent, @from, result)
  claim @is_at_random_position(result)

  @draw_from(() => rng.next())
}

fn Schedules.draw_from(self, random_word: fn() -> u64) -> List<Int> {
  @get(uniform.below(@total(), random_word)) else panic("the position is below the total")
}
