// Picks well-separated random times within irregular availability, so that every valid schedule is
// equally likely.
//
// A time is a whole number of ticks. What a tick is, and where 0 falls, is up to the caller.

pub module

import big { Nat }
import ./engine/counting
import ./engine/curves { Curve, Curves }
import ./engine/layout { Layout }

// The ticks from `start` up to, but not including, `end`.
pub data Span { start: Int, end: Int } where start <= end

pub fn Span.has(self, time: Int) -> Bool { @start <= time < @end }

pub type Count = Int where it >= 0
pub type Gap = Int where it >= 1

// What a schedule has to satisfy. The lists can be in any order, and their spans can overlap.
pub data Plan {
  windows: List<Span>,
  count: Count,
  // The least distance between two prompts. With a gap of 60, ticks 100 and 160 are far enough
  // apart.
  gap: Gap,
  // Times that are closed, even inside a window.
  blackouts: List<Span> = [],
}

// Why a plan has no valid schedule.
pub type Refusal = too_many

// All the valid schedules of a plan. There's at least one.
pub type Schedules { plan: Plan, curves: Curves, curve: Curve }

// Counts the valid schedules, or fails if there are none.
pub fn Plan.schedules(self) -> Schedules fails Refusal {
  var curves = Curves(@gap)
  curve = counting.build(edit curves, Layout(self), @count) else fail Refusal.too_many
  Schedules { plan: self, curves, curve }
}

// Returns exactly how many schedules there are.
pub fn Schedules.total(self) -> Nat { @curves.total(@curve).magnitude }

// Returns the schedule at this position in dictionary order, counting from 0, or none if there
// aren't that many. Its times are in order.
pub fn Schedules.get(self, position: Nat) -> List<Int>? {
  later = try @total().checked_sub(position.add(Nat.from_u64(1)))
  @curves.schedule(@curve, @plan.count, later.to_integer())
}
