// Examples of blocking out a span.

import ../moments { Plan, Quota, Span }
import ./helpers { listed, plain_day, total }
import ./model { is_open, span }

const booked: List<Int> = [700, 850, 1000, 1200]

// The times are open, and finish a day whose first prompt was at 500.
fn expect_rest_of_day(plan: Plan, from: Int, times: [Int]) {
  expect times.size == 4 and times[0] >= max(from, 560)
  expect times.all(time => is_open(plan, time))
  for i in 1..4 { expect times[i] - times[i - 1] >= 60 }
}

fn with_blackouts(take blackouts: List<Span>) -> Plan { Plan { ..plain_day(), blackouts } }

test "a blackout that misses the times leaves them, and is added to the plan" {
  var plan = plain_day()
  expect plan.block_out(span(900, 960), [500], 600, booked) == booked
  expect plan == with_blackouts([span(900, 960)])
  expect total(plan, [500], 600) == "2415667125"
}

test "a blackout that's beside a time, empty, past, or outside the windows leaves the times" {
  blackout = each(span(780, 850), span(851, 1000), span(850, 850), span(400, 600), span(1400, 1440))
  var plan = plain_day()
  expect plan.block_out(blackout, [500], 600, booked) == booked
  expect plan == with_blackouts([blackout])
}

test "a blackout that starts on a time moves it" {
  var plan = plain_day()
  times = plan.block_out(span(850, 851), [500], 600, booked)
  expect_rest_of_day(with_blackouts([span(850, 851)]), 600, times)
}

test "a time before the starting time moves, and one that's on it stays" {
  var plan = plain_day()
  times = plan.block_out(span(900, 960), [500], 701, booked)
  expect_rest_of_day(with_blackouts([span(900, 960)]), 701, times)

  plan = plain_day()
  expect plan.block_out(span(900, 960), [500], 700, booked) == booked
}

test "a second blackout's redraw respects the first" {
  for _ in 0..50 {
    var plan = plain_day()
    kept = plan.block_out(span(900, 960), [500], 600, booked)
    times = plan.block_out(span(1190, 1210), [500], 600, kept)
    expect_rest_of_day(with_blackouts([span(900, 960), span(1190, 1210)]), 600, times)
  }
}

test "times that are hit can move to any schedule" {
  var seen = Set<List<Int>>()
  for _ in 0..100 {
    var plan = Plan { windows: [span(0, 8)], count: 2, gap: 3 }
    seen.add(plan.block_out(span(1, 6), [], 0, [1, 5]))
  }

  expect seen.keys().sorted() == [[0, 6], [0, 7]]
}

test "times that are out of order are drawn again, and can become any schedule" {
  plan = Plan { windows: [span(0, 8)], count: 2, gap: 3 }
  var seen = Set<List<Int>>()
  for _ in 0..500 {
    var in_order = copy plan, out_of_order = copy plan
    expect in_order.block_out(span(20, 30), [], 0, [1, 5]) == [1, 5]
    seen.add(out_of_order.block_out(span(20, 30), [], 0, [5, 1]))
  }

  expect seen.size == 15 and seen.keys().sorted() == listed(plan)
}

test "a refused call still adds its blackout" {
  var plan = plain_day()
  expect plan.block_out(span(700, 1320), [500], 600, booked) fails :too_many(3)
  expect plan == with_blackouts([span(700, 1320)])
  expect total(Plan { ..plan, count: 3 }, [500], 600) == "820"

  plan = Plan { ..plain_day(), quotas: [Quota { part: span(1020, 1320), at_least: 1 }] }
  expect plan.block_out(span(1020, 1320), [500], 600, booked) fails :quota_unmet(0, 0)
  expect plan.blackouts == [span(1020, 1320)]
}

test "a finished day has nothing to move, and isn't refused" {
  var plan = Plan {
    ..plain_day(),
    longest_silence: if each(false, true) { some(240) } else { none },
  }

  expect plan.block_out(span(1250, 1300), [500] + booked, 1201, []) == []
}

test "times in a refused blackout aren't given back by a later one that misses them" {
  var plan = plain_day()
  expect plan.block_out(span(700, 1320), [500], 600, booked) fails :too_many(3)
  expect plan.block_out(span(0, 10), [500], 600, booked) fails :too_many(3)

  plan.count = 3
  expect plan.block_out(span(10, 20), [500], 600, booked) is [first, second]
    and 600 <= first <= second - 60
    and second < 700
}

test "times that are too close to a prompt that went out late are drawn again" {
  var plan = plain_day()
  expect plan.block_out(span(900, 960), [641], 642, booked)[0] >= 701
}

test "times that miss the count, a quota or the limit on silence are drawn again" {
  var plan = plain_day()
  times = plan.block_out(span(0, 10), [500], 600, booked[..each(0, 3)])
  expect_rest_of_day(plain_day(), 600, times)

  plan = Plan { ..plain_day(), quotas: [Quota { part: span(1260, 1320), at_least: 1 }] }
  expect plan.block_out(span(0, 10), [500], 600, booked)[3] >= 1260

  plan = Plan { ..plain_day(), longest_silence: 180 }
  expect plan.block_out(span(0, 10), [500], 600, booked)[0] <= 680
}

test "under a limit on silence, times stay if the blackout allows no new schedule" {
  blackout = each(span(850, 850), span(400, 500), span(1400, 1440))
  for _ in 0..20 {
    var plan = Plan { ..plain_day(), longest_silence: 240 }
    expect plan.block_out(blackout, [500], 600, booked) == booked

    // No schedule comes near this limit.
    plan = Plan { ..plain_day(), longest_silence: 840 }
    expect plan.block_out(span(900, 960), [500], 600, booked) == booked
  }
}

// Before the blackout, the schedules are [2, 5], [3, 5] and [3, 6]. It misses them all.
test "under a limit on silence, times that are missed only move to a newly allowed schedule" {
  var seen = Set<List<Int>>()
  for _ in 0..200 {
    var plan = Plan { windows: [span(0, 8)], count: 2, gap: 2, longest_silence: 3 }
    seen.add(plan.block_out(span(0, 1), [], 0, [3, 5]))
  }

  expect seen.keys().sorted() == [[3, 5], [4, 6], [4, 7]]
}

// They snoozed from 600 to 840, and it's now 620.
test "no time falls in a snooze that's given as the starting time, or is a blackout" {
  (snoozed, from) = each((plain_day(), 840), (with_blackouts([span(600, 840)]), 620))

  // The first meeting misses the times, and the second doesn't.
  meeting = each(span(940, 960), span(900, 960))
  for _ in 0..200 {
    var plan = copy snoozed
    times = plan.block_out(meeting, [500], from, [850, 930, 1000, 1200])
    expect_rest_of_day(with_blackouts([meeting]), 840, times)
    expect_rest_of_day(with_blackouts([meeting]), 840, plan.redraw([500], from))
  }
}
