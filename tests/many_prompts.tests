// Plans with many prompts and a limit on silence. As in cost.tests, their cost is measured in the
// bytes that are allocated, which also bound the memory that's in use at any time.

import big { Nat }
import random
import sim
import ../moments { Plan }
import ./calendar { in_milliseconds, in_minutes, minutes_per_day }

data Outcome { total: Nat, times: List<Int>, bytes: Int }

fn count_and_draw(plan: Plan) -> Outcome {
  var total = Nat.zero(), times = List<Int>(), rng = random.new(7)
  bytes = sim.bytes_allocated(() => {
    schedules = plan.schedules()
    total = schedules.total()
    times = schedules.draw_seeded(edit rng)
  })

  Outcome { total, times, bytes }
}

fn abridged(total: Nat) -> Text {
  digits = total.decimal()
  "{digits.size} digits: {digits.first_bytes(12)}..{digits.last_bytes(12)}"
}

fn checksum(times: [Int]) -> Int {
  var sum = 0
  for time in times { sum = (sum * 31 + time) % 1_000_000_007 }
  sum
}

const gigabyte = 1_000_000_000

// Built for speed, counting allocates about 2 GB a second, and frees most of it at once.
test "a week of 70 prompts in milliseconds takes a few seconds' work, with a gap of 10" {
  set_time_limit(120s)
  outcome = count_and_draw(in_milliseconds(7).with_lunch_breaks(70, gap: 10, longest: 165))
  expect abridged(outcome.total) == "487 digits: 458650913939..140402888750"
  expect checksum(outcome.times) == 499_184_181
  expect outcome.bytes < 10 * gigabyte
}

test "so does that week with a gap of 15" {
  set_time_limit(120s)
  outcome = count_and_draw(in_milliseconds(7).with_lunch_breaks(70, gap: 15, longest: 170))
  expect abridged(outcome.total) == "486 digits: 963208314213..342812889500"
  expect checksum(outcome.times) == 69_982_409
  expect outcome.bytes < 10 * gigabyte
}

test "that week in minutes takes under 1 GB" {
  outcome = count_and_draw(in_minutes(7).with_lunch_breaks(70, gap: 10, longest: 165))
  expect abridged(outcome.total) == "153 digits: 242625423449..215491979227"
  expect checksum(outcome.times) == 312_931_862
  expect outcome.bytes < gigabyte
}

test "30 days of ten prompts take under 1 GB" {
  outcome = count_and_draw(in_minutes(30).study(daily: 10, gap: 15, longest: 120))
  expect abridged(outcome.total) == "576 digits: 102386306813..191336140048"
  expect checksum(outcome.times) == 191_607_727
  expect outcome.bytes < gigabyte
}

test "90 days of five prompts take under 1 GB" {
  set_time_limit(120s)
  outcome = count_and_draw(in_minutes(90).study(daily: 5, gap: 60, longest: 240))
  expect abridged(outcome.total) == "979 digits: 312946411734..304211144704"
  expect outcome.times.size == 450 and checksum(outcome.times) == 584_828_917
  expect outcome.bytes < gigabyte
}

test "180 days of five prompts take under 4 GB, and keep the gap and the limit" {
  set_time_limit(120s)
  outcome = count_and_draw(in_minutes(180).study(daily: 5, gap: 60, longest: 240))
  expect abridged(outcome.total) == "1957 digits: 369126566337..875024154624"
  expect outcome.bytes < 4 * gigabyte

  expect outcome.times.size == 900
  var last_time = -60, last_open = 0
  for i, time in outcome.times {
    (day, minute) = (time / minutes_per_day, time % minutes_per_day)
    expect day == i / 5 and 480 <= minute < 1320

    // This is how many open minutes came before it.
    open = day * 840 + minute - 480
    expect time - last_time >= 60 and open - last_open <= 240
    (last_time, last_open) = (time, open)
  }

  expect 180 * 840 - last_open <= 240
}

// A count by ticks works out a number for each open tick and each of that day's prompts.
test "a study in minutes costs no more than a few counts by ticks" (seed: u64) {
  set_time_limit(120s)
  var rng = random.new(seed)
  days = rng.between(4, 10)
  daily = rng.between(3, 10)
  gap = rng.between(1, 600 / daily)
  longest = 840 / daily + rng.between(1, 840)
  outcome = count_and_draw(in_minutes(days).study(daily, gap, longest))

  // None is larger than the total, and this leaves 100 bytes for whatever holds it.
  bytes_by_ticks = days * 840 * daily * (outcome.total.bit_length() / 8 + 100)
  expect outcome.bytes < 15 * bytes_by_ticks
}
