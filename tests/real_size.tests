// Plans that are too large for the model to list. Their polynomials have higher degrees, and their
// totals don't fit in a machine word.

import big { Nat }
import random
import ../moments { Plan, Quota, Silence }
import ./calendar { Calendar, in_milliseconds, in_minutes, minutes_per_day }
import ./helpers { abridged }
import ./model { is_open, span }

// Counts schedules the plain way, one tick at a time, for a plan that lies between 0 and `end`.
fn count_by_ticks(plan: Plan, end: Int) -> Nat {
  // The count is a quota on the whole day.
  quotas = plan.quotas + [Quota { part: span(0, end), at_least: plan.count, at_most: plan.count }]

  // For each tick, the ways to be free to prompt there, by how many prompts each quota has had.
  var ways = List.filled(end + 1, Map<List<Int>, Nat>())
  ways[0][List.filled(quotas.size, 0)] = Nat.from_u64(1)
  for time in 0..end {
    for tallies, count in replace(edit ways[time], Map()) {
      add_ways(edit ways[time + 1], tallies, count)
      if not is_open(plan, time) or tallies[quotas.size - 1] == plan.count { continue }
      after = List.filled_by(quotas.size, i => tallies[i] + Int(quotas[i].part.has(time)))
      add_ways(edit ways[min(time + plan.gap, end)], after, count)
    }
  }

  var total = Nat.zero()
  for tallies, count in ways[end] {
    var is_met = true
    for i, quota in quotas {
      if not quota.at_least <= tallies[i] <= (quota.at_most else plan.count) { is_met = false }
    }

    if is_met { total = total.add(count) }
  }

  total
}

fn add_ways(edit ways: Map<List<Int>, Nat>, tallies: List<Int>, count: Nat) {
  edit known = ways.get_or_insert(tallies, Nat.zero())
  known = known.add(count)
}

test "a day in minutes has as many schedules as a tick-by-tick count finds" {
  plan = Plan {
    windows: [span(450, 720), span(750, 1020), span(1065, 1350)],
    blackouts: [span(600, 617)],
    quotas: [
      Quota { part: span(0, 700), at_least: 2 },
      Quota { part: span(1080, 1440), at_most: 3 },
    ],
    count: 12,
    gap: 45,
  }

  expect plan.schedules().total() == count_by_ticks(plan, 1440)
  expect plan.schedules().total().bit_length() > 64
}

test "ragged windows have as many schedules as a tick-by-tick count finds" (seed: u64) {
  var rng = random.new(seed)
  start = rng.below(60)
  plan = Plan {
    windows: List.filled_by(10, i => span(12 * i + rng.below(4), 12 * (i + 1) - rng.below(4))),
    quotas: [
      Quota { part: span(start, start + 50), at_least: rng.below(3), at_most: rng.between(3, 6) },
    ],
    count: rng.between(4, 14),
    gap: rng.between(1, 12),
  }

  expected = count_by_ticks(plan, 120)
  schedules = plan.schedules() catch _ {
    expect expected.is_zero()
    return
  }

  expect schedules.total() == expected

  // Neighboring positions hold different schedules, in order.
  position = Nat.from_u64(rng.next()).div_rem(expected)?.remainder else panic("there's a schedule")
  times = schedules.get(position) else panic("the position is below the total")
  if schedules.get(position.add(Nat.from_u64(1))) is some(next) { expect times < next }
}

test "a month in milliseconds gets five prompts every day" {
  hour = 3_600_000
  month = Calendar { ..in_milliseconds(30), first_midnight: 1_800_000_000_000 }
  plan = month.study(daily: 5, gap: 60)

  // The nights are longer than the gap, so the days don't affect each other.
  one_day = Plan { windows: [span(0, 14 * hour)], count: 5, gap: hour }.schedules().total()
  expect plan.schedules().total() == one_day.pow(30)

  times = plan.draw()
  days = month.each_day(0, minutes_per_day)
  expect days.all(day => times.count(time => day.start <= time < day.end) == 5)
}

test "a week of 140 prompts in minutes has its exact total" {
  set_time_limit(120s)
  plan = in_minutes(7).with_lunch_breaks(140, gap: 10, longest: 90)
  expect abridged(plan.schedules().total()) == "262 digits: 143991188481..073476235521"
}

test "a long study is redrawn halfway through, until its current silence is over the limit" {
  set_time_limit(120s)
  plan = in_minutes(90).study(daily: 5, gap: 60, longest: 240)
  sent = in_minutes(44).each_day(0, minutes_per_day).flat_map(day => {
    [560, 720, 880, 1040, 1200].map(minute => day.start + minute)
  })

  expect plan.redraw(sent, 63_360).size == 230
  expect abridged(plan.schedules(sent, 63_360).total()) == "500 digits: 873092497279..152551104512"
  expect plan.redraw(sent, 63_960).size == 230
  expect plan.redraw(sent, 63_961) fails :limit_too_short(241)
}

// Counts a plan that has a limit on silence and no quotas, by trying each tick for each prompt.
fn count_by_prompts(plan: Plan, longest: Silence, end: Int) -> Nat {
  open = List.filled_by(end, time => time).filter(time => is_open(plan, time))
  if plan.count == 0 { return Nat.from_u64(u64(open.size <= longest)) }

  // For each open tick, the ways to have had the latest prompt there.
  var ways = List.filled_by(open.size, i => Nat.from_u64(u64(i <= longest)))
  for _ in 1..plan.count {
    ways = List.filled_by(open.size, j => {
      total_where(ways, i => j - i <= longest and open[j] - open[i] >= plan.gap)
    })
  }

  total_where(ways, i => open.size - i <= longest)
}

fn total_where(ways: [Nat], is_wanted: fn(Int) -> Bool) -> Nat {
  var total = Nat.zero()
  for i, count in ways {
    if is_wanted(i) { total = total.add(count) }
  }

  total
}

test "near its smallest limit, a plan has as many schedules as a plain count finds" (seed: u64) {
  var rng = random.new(seed)
  plan = Plan {
    windows: List.filled_by(10, i => span(12 * i + rng.below(6), 12 * (i + 1) - rng.below(6))),
    count: rng.below(14),
    gap: rng.between(1, 20),
  }

  smallest = plan.smallest_limit() catch _ {
    expect count_by_prompts(plan, 120, 120).is_zero()
    return
  }

  expect smallest == 1 or count_by_prompts(plan, smallest - 1, 120).is_zero()
  for longest in [smallest, smallest + rng.between(1, 20)] {
    limited = Plan { ..plan, longest_silence: longest }
    expect limited.schedules().total() == count_by_prompts(plan, longest, 120)
  }
}

test "no silence is over the limit, however often a day is redrawn" (seed: u64) {
  var rng = random.new(seed)
  longest = rng.between(130, 300)
  plan = Plan {
    windows: [span(480, 720), span(780, 1320)],
    count: 5,
    gap: 60,
    longest_silence: longest,
  }

  // Time never passes a prompt that's due, so no redraw is refused.
  var sent = List<Int>(), now = 0
  while plan.schedules(sent, now).draw_seeded(edit rng) is [next, ..] {
    now = min(now + rng.between(1, 200), next)
    if now == next { sent.push(now) }
  }

  var silence = 0
  for time in 0..1440 {
    silence = (if sent.has(time) { 0 } else { silence }) + Int(is_open(plan, time))
    expect silence <= longest
  }
}
