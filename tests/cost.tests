// No claim says what a plan costs, so these put a limit on it. They count the bytes that are
// allocated, since that follows the work that's done, and is the same on any machine.

import random
import sim
import ../moments { Plan, Quota, Span }
import ./calendar { exact_quotas }
import ./model { span }

const hour = 3_600_000

fn megabytes_to_count(plan: Plan) -> Int {
  sim.bytes_allocated(() => { _ = plan.schedules() }) / 1_000_000
}

test "quotas that all run to the end of the day don't multiply the cost" {
  // From each hour on, there's a prompt for every two hours that are left.
  quotas =
    List.filled_by(14, i => Quota { part: span(i * hour, 14 * hour), at_least: (14 - i) / 2 })
  plan = Plan { windows: [span(0, 14 * hour)], count: 12, gap: hour / 6, quotas }
  expect megabytes_to_count(plan) < 20
}

test "any quotas that end together are cheap to count" (seed: u64) {
  var rng = random.new(seed)
  day = Plan { windows: [span(0, 14 * hour)], count: 12, gap: hour / 6 }

  // Each quota is near what one schedule has, so the plan fits, and the quotas leave a choice.
  times = day.schedules().draw_seeded(edit rng)
  end = rng.between(10, 16) * hour
  quotas = List.filled_by(12, _ => {
    part = span(rng.below(end), end)
    inside = times.count(time => part.has(time))
    at_most = if rng.chance(0.5) { some(inside + rng.below(3)) } else { none }
    Quota { part, at_least: max(inside - rng.below(3), 0), at_most }
  })

  expect megabytes_to_count(Plan { ..day, quotas }) < 20
}

// A day in Unix milliseconds, whose breaks are shorter than an hour and differ from day to day.
fn three_windows(day: Int) -> List<Span> {
  midnight = 1_800_000_000_000 + day * 24 * hour
  List.filled_by(3, i => {
    start = midnight + (7 + 5 * i) * hour
    span(start, start + 4 * hour + hour / 4 + 101 * (3 * day + i).pow(3))
  })
}

// Gives a plan a limit on silence, from the tightest that it can keep to a loose one.
fn with_each_limit(plan: Plan) -> Plan {
  Plan { ..plan, longest_silence: plan.smallest_limit() + each(0, 1, 60_000, hour, 4 * hour) }
}

test "a day with three windows, three quotas and a limit on silence is cheap to count" {
  windows = three_windows(0)
  quotas = windows.map(window => {
    Quota { part: span(window.start - 2 * hour, window.end), at_least: 2, at_most: 6 }
  })

  expect megabytes_to_count(with_each_limit(Plan { windows, count: 10, gap: hour, quotas })) < 20
}

test "a week with five prompts a day and a limit on silence is cheap to count" {
  days = List.filled_by(7, three_windows)
  quotas = exact_quotas(days.map(day => span(day[0].start, day[2].end)), 5)
  week = Plan { windows: days.flat_map(day => day), count: 35, gap: hour, quotas }
  expect megabytes_to_count(with_each_limit(week)) < 200
}

test "without a limit on silence, a blackout that misses the times counts no schedules" {
  var plan = Plan { windows: three_windows(0), count: 60, gap: hour / 10 }
  times = plan.draw()
  blackout = span(times[0] + 1, times[1])
  expect sim.bytes_allocated(() => { _ = plan.block_out(blackout, [], 0, times) }) < 10_000
}
