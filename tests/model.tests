// A slow and obvious version of the spec, and plans that are small enough for it. It shares only
// its types with the package.

import random
import ../moments { Plan, Quota, Refusal, Silence, Span }

pub fn span(start: Int, end: Int) -> Span { Span { start, end } }

fn is_inside(part: Span, time: Int) -> Bool { part.start <= time and time < part.end }

pub fn is_open(plan: Plan, time: Int) -> Bool {
  plan.windows.any(window => is_inside(window, time))
    and not plan.blackouts.any(blackout => is_inside(blackout, time))
}

// Lists each set of new times that are open and keep the gap, in dictionary order.
fn spaced_sets(plan: Plan, sent: [Int], from: Int) -> List<List<Int>> {
  var sets: List<List<Int>> = [[]]
  for time in 0..last_tick {
    if time < from or not is_open(plan, time) { continue }
    extendable = sets.filter(times => (times + sent).all(earlier => time - earlier >= plan.gap))
    sets += extendable.map(times => times + [time])
  }

  sets.sorted()
}

// Returns the valid schedules in dictionary order, or why there are none.
pub fn outcome(plan: Plan, sent: [Int], from: Int) -> Outcome {
  sets = spaced_sets(plan, sent, from)
  within_quotas = meeting(plan.quotas, sent, sets)
  allowed = within_quotas.filter(times => {
    not (plan.longest_silence is some(limit) and longest_silence(plan, sent, times) > limit)
  })

  valid = allowed.filter(times => sent.size + times.size == plan.count)
  if not valid.is_empty() { return :schedules(valid) }

  counts = allowed.map(times => sent.size + times.size)
  if counts.max() is some(largest) and largest < plan.count { return :refused(:too_many(largest)) }
  if counts.min() is some(smallest) { return :refused(:too_few(smallest)) }

  if within_quotas.map(times => longest_silence(plan, sent, times)).min() is some(smallest) {
    return :refused(:limit_too_short(smallest))
  }

  // Put the minimums back a prompt at a time, until one is too much.
  var quotas = plan.quotas.map(quota => Quota { ..quota, at_least: 0 })
  for index, quota in plan.quotas {
    for minimum in 1..=quota.at_least {
      quotas[index] = Quota { ..quota, at_least: minimum }
      if meeting(quotas, sent, sets).is_empty() {
        return :refused(:quota_unmet(index, minimum - 1))
      }
    }
  }

  panic("with all the minimums back, nothing meets the quotas")
}

// Returns each answer that blocking out a span may give, in dictionary order, or why there are
// none.
pub fn block_out(
  plan: Plan,
  blackout: Span,
  sent: [Int],
  from: Int,
  to_come: List<Int>,
) -> Outcome {
  blocked = outcome(Plan { ..plan, blackouts: plan.blackouts + [blackout] }, sent, from)
  :schedules(before) = outcome(plan, sent, from) else return blocked
  if not before.has(to_come) or to_come.any(time => is_inside(blackout, time)) { return blocked }

  :schedules(after) = blocked else panic("a blackout doesn't spoil a schedule that it misses")
  :schedules(after.filter(times => times == to_come or not before.has(times)))
}

// Walks through the ticks from the latest prompt that was sent, and counts the open ones.
pub fn longest_silence(plan: Plan, sent: [Int], times: [Int]) -> Int {
  var longest = 0, current = 0
  for time in (sent.max() else 0)..last_tick {
    if times.has(time) { current = 0 }
    if is_open(plan, time) { current += 1 }
    longest = max(longest, current)
  }

  longest
}

pub type Outcome = schedules(List<List<Int>>) | refused(Refusal)

fn meeting(quotas: [Quota], sent: [Int], sets: [List<Int>]) -> List<List<Int>> {
  sets.filter(times => quotas.all(quota => meets(quota, sent, times)))
}

fn meets(quota: Quota, sent: [Int], times: [Int]) -> Bool {
  var inside = sent.count(time => is_inside(quota.part, time))
  for time in times {
    if not is_inside(quota.part, time) { continue }
    if quota.at_most is some(most) and inside >= most { return false }
    inside += 1
  }

  inside >= quota.at_least
}

// Every span of a small plan lies between 0 and this tick.
pub const last_tick = 16

pub type SmallTick = Int where 0 <= it <= last_tick
pub type SmallCount = Int where 0 <= it <= 6
pub type SmallGap = Int where 1 <= it <= 5
pub type SmallSilence = Int where 1 <= it <= last_tick
pub data SmallSpan { a: SmallTick, b: SmallTick }

pub fn SmallSpan.span(self) -> Span { span(min(@a, @b), max(@a, @b)) }

pub data SmallQuota { part: SmallSpan, at_least: SmallCount, spare: SmallCount? }

fn SmallQuota.quota(self) -> Quota {
  Quota { part: @part.span(), at_least: @at_least, at_most: @spare.map(spare => @at_least + spare) }
}

pub data SmallPlan {
  windows: List<SmallSpan>,
  blackouts: List<SmallSpan>,
  quotas: List<SmallQuota>,
  count: SmallCount,
  gap: SmallGap,
  longest_silence: SmallSilence?,
} where windows.size <= 4, blackouts.size <= 2, quotas.size <= 4

pub fn SmallPlan.plan(self) -> Plan {
  Plan {
    windows: @windows.map(small => small.span()),
    blackouts: @blackouts.map(small => small.span()),
    quotas: @quotas.map(small => small.quota()),
    count: @count,
    gap: @gap,
    longest_silence: @longest_silence.map(ticks => Silence(ticks)),
  }
}

// Generated plans are mostly nearly empty. These have several windows, and counts that often fit.
pub fn busy_plan(edit rng: random.Rng) -> Plan {
  Plan {
    windows: List.filled_by(rng.between(2, 5), _ => random_span(edit rng, 8)),
    blackouts: List.filled_by(rng.between(0, 2), _ => random_span(edit rng, 2)),
    quotas: List.filled_by(rng.between(0, 4), _ => random_quota(edit rng)),
    count: rng.between(1, 5),
    gap: rng.between(1, 4),
  }
}

// These have many short stretches, so a limit on silence can often be kept though it's below the
// gap.
pub fn ragged_plan(edit rng: random.Rng) -> Plan {
  Plan {
    windows: [span(0, last_tick)],
    blackouts: List.filled_by(rng.between(3, 8), _ => random_span(edit rng, 2)),
    quotas: List.filled_by(rng.between(0, 2), _ => random_quota(edit rng)),
    count: rng.between(1, 5),
    gap: rng.between(2, 6),
  }
}

fn random_quota(edit rng: random.Rng) -> Quota {
  at_least = max(rng.between(-1, 2), 0)
  at_most = if rng.chance(0.6) { some(at_least + rng.between(0, 2)) } else { none }
  Quota { part: random_span(edit rng, 12), at_least, at_most }
}

pub fn random_span(edit rng: random.Rng, longest: Int) -> Span {
  size = rng.between(1, longest)
  start = rng.between(0, last_tick - size)
  span(start, start + size)
}
