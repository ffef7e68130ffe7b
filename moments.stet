// Picks well-separated random times within irregular availability, so that every valid schedule is
// equally likely.
//
// A time is a whole number of ticks. What a tick is, and where 0 falls, is up to the caller.

pub module

// The ticks from `start` up to, but not including, `end`.
pub data Span { start: Int, end: Int } where start <= end

pub fn Span.has(self, time: Int) -> Bool { @start <= time < @end }

pub type Count = Int where it >= 0
pub type Gap = Int where it >= 1

// What a schedule has to satisfy. The lists can be in any order, and their spans can overlap.
pub data Plan {
  windows: List<Span>,
  count: Count,
  // The least distance between two prompts. With a gap of 60, ticks 100 and 160 are far enough
  // apart.
  gap: Gap,
  // Times that are closed, even inside a window.
  blackouts: List<Span> = [],
}
