// No claim says what a plan costs, so these put a limit on it. They count the bytes that are
// allocated, since that follows the work that's done, and is the same on any machine.

import random
import sim
import ../moments { Plan, Quota }
import ./model { span }

const hour = 3_600_000

fn megabytes_to_count(plan: Plan) -> Int {
  sim.bytes_allocated(() => { _ = plan.schedules() }) / 1_000_000
}

test "quotas that all run to the end of the day don't multiply the cost" {
  // From each hour on, there's a prompt for every two hours that are left.
  quotas =
    List.filled_by(14, i => Quota { part: span(i * hour, 14 * hour), at_least: (14 - i) / 2 })
  plan = Plan { windows: [span(0, 14 * hour)], count: 12, gap: hour / 6, quotas }
  expect megabytes_to_count(plan) < 20
}

test "any quotas that end together are cheap to count" (seed: u64) {
  var rng = random.new(seed)
  day = Plan { windows: [span(0, 14 * hour)], count: 12, gap: hour / 6 }

  // Each quota is near what one schedule has, so the plan fits, and the quotas leave a choice.
  times = day.schedules().draw_seeded(edit rng)
  end = rng.between(10, 16) * hour
  quotas = List.filled_by(12, _ => {
    part = span(rng.below(end), end)
    inside = times.count(time => part.has(time))
    at_most = if rng.chance(0.5) { some(inside + rng.below(3)) } else { none }
    Quota { part, at_least: max(inside - rng.below(3), 0), at_most }
  })

  expect megabytes_to_count(Plan { ..day, quotas }) < 20
}
