// Examples of the limit on silence.

import big { Nat }
import ../moments { Plan, Quota, Refusal }
import ./helpers { listed, plain_day, total }
import ./model { span }

fn limited_day() -> Plan { Plan { ..plain_day(), longest_silence: 240 } }

test "the limit holds before the first prompt, between two, and after the last" {
  plan = Plan { windows: [span(0, 8)], count: 2, gap: 2, longest_silence: 3 }
  expect listed(plan) == [[2, 5], [3, 5], [3, 6]]
}

test "with no prompts, all the open time is one silence" {
  plan = Plan { windows: [span(0, 8)], count: 0, gap: 2, longest_silence: 8 }
  expect listed(plan) == [[]]
  expect Plan { ..plan, longest_silence: 7 }.draw() fails :too_few(1)
}

test "closed time neither adds to a silence nor ends it" {
  plan = Plan { windows: [span(0, 4), span(100, 104)], count: 2, gap: 10, longest_silence: 3 }
  expect listed(plan) == [[2, 101], [3, 101], [3, 102]]
  expect listed(Plan { ..plan, windows: [span(0, 104)], blackouts: [span(4, 100)] }) == listed(plan)
}

test "a day's total follows the limit" {
  expect total(limited_day()) == "167909164392"
  expect total(Plan { ..limited_day(), longest_silence: 840 }) == "658863150120"
  expect total(Plan { ..limited_day(), longest_silence: none }) == "658863150120"

  parts = [span(480, 720), span(720, 1020), span(1020, 1320)]
  quotas = parts.map(part => Quota { part, at_least: 1, at_most: 2 })
  expect total(Plan { ..limited_day(), quotas }) == "133599366503"

  minute = 60_000
  windows = [span(480 * minute, 1320 * minute)]
  expect total(Plan { windows, count: 5, gap: 60 * minute, longest_silence: 240 * minute })
    == "127664300881043642880447120011520000"
}

test "a count is judged with the limit in force" {
  expect Plan { ..limited_day(), count: 2 }.draw() fails :too_few(3)
  expect Plan { ..limited_day(), count: 15 }.draw() fails :too_many(14)
  expect Plan { ..limited_day(), longest_silence: 60 }.draw() fails :too_few(13)
}

test "a limit that no count can keep is refused, unless a quota is out of reach" {
  plan = Plan { ..limited_day(), longest_silence: 59 }
  expect plan.draw() fails :limit_too_short(60)
  expect "{Refusal.limit_too_short(60)}"
    == "the longest silence is too short: it has to be at least 60"

  quotas = [Quota { part: span(480, 540), at_least: 2 }]
  expect Plan { ..plan, quotas }.draw() fails :quota_unmet(0, 1)
}

test "a part whose quota is full is still open" {
  part = span(720, 1020)
  quotas = [Quota { part, at_most: 0 }]
  expect Plan { ..limited_day(), quotas }.draw() fails :limit_too_short(301)
  expect total(Plan { ..limited_day(), blackouts: [part] }) == "25745964936"
}

test "a snooze counts toward the silence, unless it's also a blackout" {
  rest = limited_day().schedules([500], 740)
  expect rest.total().decimal() == "4757030"
  expect rest.get(Nat.from_u64(each(0, 4_757_029))) is some([740, ..])
  expect limited_day().redraw([500], 800) fails :limit_too_short(300)
  expect total(Plan { ..limited_day(), blackouts: [span(680, 800)] }, [500], 800) == "233751695"
}

test "a silence that ended with a sent prompt isn't judged" {
  expect listed(limited_day(), [480, 900, 960, 1020], 1021)
    == List.filled_by(181, i => List.filled(1, 1080 + i))
}

test "the last silence is judged even when the whole count has been sent" {
  sent = [480, 540, 600, 660, 1079]
  expect limited_day().redraw(sent, 1080) fails :too_few(6)
  expect limited_day().redraw(sent, 2000) fails :limit_too_short(241)
  expect Plan { ..limited_day(), longest_silence: 241 }.redraw(sent, 2000) == []
}

test "the wait for yesterday's gap counts toward the first silence, unless it's a blackout" {
  plan = Plan { windows: [span(0, 8)], count: 1, gap: 10, longest_silence: 4 }
  expect listed(plan, [], -6 + plan.gap) == [[4]]
  expect plan.redraw([], -4 + plan.gap) fails :limit_too_short(6)
  expect listed(Plan { ..plan, blackouts: [span(-4, 6)] }, [], -4 + plan.gap) == [[6], [7]]
}

test "a plan gives the smallest limit that its own count can keep" {
  expect limited_day().smallest_limit() == 140
  expect listed(Plan { ..limited_day(), longest_silence: 140 }) == [[620, 760, 900, 1040, 1180]]
  expect Plan { ..limited_day(), count: 2 }.smallest_limit() == 280
  expect Plan { ..limited_day(), count: 15 }.smallest_limit() fails :too_many(14)
  expect limited_day().smallest_limit([500], 800) == 300
}

test "the smallest limit is at least 1, and can be above the largest Int" {
  plan = Plan { windows: [], count: 0, gap: 1 }
  expect plan.smallest_limit() == 1

  always = Plan { ..plan, windows: [span(Int.min_value(), Int.max_value())] }
  expect always.smallest_limit() == 18_446_744_073_709_551_615
  expect Plan { ..always, count: Int.max_value() }.smallest_limit() == 2
}
