// A slow and obvious version of the spec, and plans that are small enough for it. It shares only
// its types with the package.

import random
import ../moments { Plan, Refusal, Span }

pub fn span(start: Int, end: Int) -> Span { Span { start, end } }

fn is_inside(part: Span, time: Int) -> Bool { part.start <= time and time < part.end }

pub fn is_open(plan: Plan, time: Int) -> Bool {
  plan.windows.any(window => is_inside(window, time))
    and not plan.blackouts.any(blackout => is_inside(blackout, time))
}

// Lists the valid schedules in dictionary order, by trying every tick.
pub fn all_schedules(plan: Plan) -> List<List<Int>> {
  var schedules: List<List<Int>> = [[]]
  for _ in 0..plan.count {
    var longer = List<List<Int>>()
    for times in schedules {
      for time in 0..last_tick {
        if is_open(plan, time) and times.all(earlier => time - earlier >= plan.gap) {
          longer.push(times + [time])
        }
      }
    }

    schedules = longer
  }

  schedules
}

// Says why a plan that has no schedules should be refused.
pub fn refusal(plan: Plan) -> Refusal {
  var largest = plan.count
  while all_schedules(Plan { ..plan, count: largest }).is_empty() { largest -= 1 }
  :too_many(largest)
}

// Every span of a small plan lies between 0 and this tick.
pub const last_tick = 16

pub type SmallTick = Int where 0 <= it <= last_tick
pub type SmallCount = Int where 0 <= it <= 6
pub type SmallGap = Int where 1 <= it <= 5
pub data SmallSpan { a: SmallTick, b: SmallTick }

pub fn SmallSpan.span(self) -> Span { span(min(@a, @b), max(@a, @b)) }

pub data SmallPlan {
  windows: List<SmallSpan>,
  blackouts: List<SmallSpan>,
  count: SmallCount,
  gap: SmallGap,
} where windows.size <= 4, blackouts.size <= 2

pub fn SmallPlan.plan(self) -> Plan {
  Plan {
    windows: @windows.map(small => small.span()),
    blackouts: @blackouts.map(small => small.span()),
    count: @count,
    gap: @gap,
  }
}

// Generated plans are mostly nearly empty. These have several windows, and counts that often fit.
pub fn busy_plan(edit rng: random.Rng) -> Plan {
  Plan {
    windows: List.filled_by(rng.between(2, 5), _ => random_span(edit rng, 8)),
    blackouts: List.filled_by(rng.between(0, 2), _ => random_span(edit rng, 2)),
    count: rng.between(1, 5),
    gap: rng.between(1, 4),
  }
}

fn random_span(edit rng: random.Rng, longest: Int) -> Span {
  size = rng.between(1, longest)
  start = rng.between(0, last_tick - size)
  span(start, start + size)
}
