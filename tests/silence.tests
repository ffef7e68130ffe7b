// Examples of the limit on silence.

import ../moments { Plan }
import ./model { span }

fn day() -> Plan { Plan { windows: [span(480, 1320)], count: 5, gap: 60 } }

test "a plan gives the smallest limit that its own count can keep" {
  expect day().smallest_limit() == 140
  expect Plan { ..day(), count: 2 }.smallest_limit() == 280
  expect Plan { ..day(), count: 15 }.smallest_limit() fails :too_many(14)
  expect day().smallest_limit([500], 800) == 300
}

test "the smallest limit is at least 1, and can be above the largest Int" {
  plan = Plan { windows: [], count: 0, gap: 1 }
  expect plan.smallest_limit() == 1

  always = Plan { ..plan, windows: [span(Int.min_value(), Int.max_value())] }
  expect always.smallest_limit() == 18_446_744_073_709_551_615
  expect Plan { ..always, count: Int.max_value() }.smallest_limit() == 2
}
