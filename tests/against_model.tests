// Compares the package with the model. Each valid schedule has to be at exactly one position.

import big { Nat }
import random
import ../moments { Plan, Refusal }
import ./model { SmallPlan, all_schedules, busy_plan, refusal }

fn refusal_of(plan: Plan) -> Refusal? {
  _ = plan.schedules() catch reason { return reason }
  none
}

fn expect_agreement(plan: Plan) {
  expected = all_schedules(plan)
  if expected.is_empty() {
    expect refusal_of(plan) == refusal(plan)
    return
  }

  schedules = plan.schedules()
  expect schedules.total() == Nat.from_u64(u64(expected.size))
  for position, times in expected { expect schedules.get(Nat.from_u64(u64(position))) == times }
  expect schedules.get(schedules.total()) is none
}

test "any small plan has the model's schedules" (small: SmallPlan) {
  expect_agreement(small.plan())
}

test "busy plans have the model's schedules" (seed: u64) {
  var rng = random.new(seed)
  for _ in 0..20 { expect_agreement(busy_plan(edit rng)) }
}
