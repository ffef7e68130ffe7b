// No claim says what a plan costs, so these tests do. They count the bytes that are allocated,
// since that follows the work that's done, bounds the memory that's in use, and is the same on any
// machine.

import big { Nat }
import random
import sim
import ../moments { Plan, Quota, Span }
import ./calendar { exact_quotas, in_milliseconds, in_minutes, minutes_per_day }
import ./helpers { abridged }
import ./model { span }

const hour = 3_600_000
const megabyte = 1_000_000
const gigabyte = 1_000 * megabyte

data Measured { total: Nat, times: List<Int>, bytes: Int }

fn count_and_draw(plan: Plan) -> Measured {
  var total = Nat.zero(), times = List<Int>(), rng = random.new(7)
  bytes = sim.bytes_allocated(() => {
    schedules = plan.schedules()
    total = schedules.total()
    times = schedules.draw_seeded(edit rng)
  })

  Measured { total, times, bytes }
}

test "quotas that all run to the end of the day don't multiply the cost" {
  // From each hour on, there's a prompt for every two hours that are left.
  quotas =
    List.filled_by(14, i => Quota { part: span(i * hour, 14 * hour), at_least: (14 - i) / 2 })
  plan = Plan { windows: [span(0, 14 * hour)], count: 12, gap: hour / 6, quotas }
  expect count_and_draw(plan).bytes < 20 * megabyte
}

test "any quotas that end together are cheap to count" (seed: u64) {
  var rng = random.new(seed)
  day = Plan { windows: [span(0, 14 * hour)], count: 12, gap: hour / 6 }

  // Each quota is near what one schedule has, so the plan fits, and the quotas leave a choice.
  times = day.schedules().draw_seeded(edit rng)
  end = rng.between(10, 16) * hour
  quotas = List.filled_by(12, _ => {
    part = span(rng.below(end), end)
    inside = times.count(time => part.has(time))
    at_most = if rng.chance(0.5) { some(inside + rng.below(3)) } else { none }
    Quota { part, at_least: max(inside - rng.below(3), 0), at_most }
  })

  expect count_and_draw(Plan { ..day, quotas }).bytes < 20 * megabyte
}

// A day in Unix milliseconds, whose breaks are shorter than an hour and differ from day to day.
fn three_windows(day: Int) -> List<Span> {
  midnight = 1_800_000_000_000 + day * 24 * hour
  List.filled_by(3, i => {
    start = midnight + (7 + 5 * i) * hour
    span(start, start + 4 * hour + hour / 4 + 101 * (3 * day + i).pow(3))
  })
}

// Gives a plan a limit on silence, from the tightest that it can keep to a loose one.
fn with_each_limit(plan: Plan) -> Plan {
  Plan { ..plan, longest_silence: plan.smallest_limit() + each(0, 1, 60_000, hour, 4 * hour) }
}

test "a day with three windows, three quotas and a limit on silence is cheap to count" {
  windows = three_windows(0)
  quotas = windows.map(window => {
    Quota { part: span(window.start - 2 * hour, window.end), at_least: 2, at_most: 6 }
  })

  expect count_and_draw(with_each_limit(Plan { windows, count: 10, gap: hour, quotas })).bytes
    < 20 * megabyte
}

test "a week with five prompts a day and a limit on silence is cheap to count" {
  days = List.filled_by(7, three_windows)
  quotas = exact_quotas(days.map(day => span(day[0].start, day[2].end)), 5)
  week = Plan { windows: days.flat_map(day => day), count: 35, gap: hour, quotas }
  expect count_and_draw(with_each_limit(week)).bytes < 200 * megabyte
}

test "without a limit on silence, a blackout that misses the times counts no schedules" {
  var plan = Plan { windows: three_windows(0), count: 60, gap: hour / 10 }
  times = plan.draw()
  blackout = span(times[0] + 1, times[1])
  expect sim.bytes_allocated(() => { _ = plan.block_out(blackout, [], 0, times) }) < 10_000
}

fn checksum(times: [Int]) -> Int {
  var sum = 0
  for time in times { sum = (sum * 31 + time) % 1_000_000_007 }
  sum
}

// Built for speed, counting allocates about 2 GB a second, and frees most of it at once.
test "a week of 70 prompts in milliseconds takes a few seconds' work, with a gap of 10" {
  set_time_limit(120s)
  measured = count_and_draw(in_milliseconds(7).with_lunch_breaks(70, gap: 10, longest: 165))
  expect abridged(measured.total) == "487 digits: 458650913939..140402888750"
  expect checksum(measured.times) == 499_184_181
  expect measured.bytes < 10 * gigabyte
}

test "a week of 70 prompts in milliseconds takes a few seconds' work, with a gap of 15" {
  set_time_limit(120s)
  measured = count_and_draw(in_milliseconds(7).with_lunch_breaks(70, gap: 15, longest: 170))
  expect abridged(measured.total) == "486 digits: 963208314213..342812889500"
  expect checksum(measured.times) == 69_982_409
  expect measured.bytes < 10 * gigabyte
}

test "a week of 70 prompts in minutes takes under 1 GB" {
  measured = count_and_draw(in_minutes(7).with_lunch_breaks(70, gap: 10, longest: 165))
  expect abridged(measured.total) == "153 digits: 242625423449..215491979227"
  expect checksum(measured.times) == 312_931_862
  expect measured.bytes < gigabyte
}

test "30 days of ten prompts take under 1 GB" {
  measured = count_and_draw(in_minutes(30).study(daily: 10, gap: 15, longest: 120))
  expect abridged(measured.total) == "576 digits: 102386306813..191336140048"
  expect checksum(measured.times) == 191_607_727
  expect measured.bytes < gigabyte
}

test "90 days of five prompts take under 1 GB" {
  set_time_limit(120s)
  measured = count_and_draw(in_minutes(90).study(daily: 5, gap: 60, longest: 240))
  expect abridged(measured.total) == "979 digits: 312946411734..304211144704"
  expect measured.times.size == 450 and checksum(measured.times) == 584_828_917
  expect measured.bytes < gigabyte
}

test "180 days of five prompts take under 4 GB, and keep the gap and the limit" {
  set_time_limit(120s)
  measured = count_and_draw(in_minutes(180).study(daily: 5, gap: 60, longest: 240))
  expect abridged(measured.total) == "1957 digits: 369126566337..875024154624"
  expect measured.bytes < 4 * gigabyte

  expect measured.times.size == 900
  var last_time = -60, last_open = 0
  for i, time in measured.times {
    (day, minute) = (time / minutes_per_day, time % minutes_per_day)
    expect day == i / 5 and 480 <= minute < 1320

    // This is how many open minutes came before it.
    open = day * 840 + minute - 480
    expect time - last_time >= 60 and open - last_open <= 240
    (last_time, last_open) = (time, open)
  }

  expect 180 * 840 - last_open <= 240
}

// A count by ticks works out a number for each open tick and each of that day's prompts.
test "a study in minutes costs no more than a few counts by ticks" (seed: u64) {
  set_time_limit(120s)
  var rng = random.new(seed)
  days = rng.between(4, 10)
  daily = rng.between(3, 10)
  gap = rng.between(1, 600 / daily)
  longest = 840 / daily + rng.between(1, 840)
  measured = count_and_draw(in_minutes(days).study(daily, gap, longest))

  // None is larger than the total, and this leaves 100 bytes for whatever holds it.
  bytes_by_ticks = days * 840 * daily * (measured.total.bit_length() / 8 + 100)
  expect measured.bytes < 15 * bytes_by_ticks
}
