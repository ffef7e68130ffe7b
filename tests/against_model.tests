// Compares the package with the model. Each valid schedule has to be at exactly one position, and
// each refusal has to give the model's numbers.

import big { Nat }
import random
import ../moments { Plan }
import ./model { Outcome, SmallPlan, busy_plan }

fn outcome(plan: Plan) -> Outcome {
  schedules = plan.schedules() catch reason { return :refused(reason) }
  var listed = List<List<Int>>()
  while schedules.get(Nat.from_u64(u64(listed.size))) is some(times) { listed.push(times) }
  expect schedules.total() == Nat.from_u64(u64(listed.size))
  :schedules(listed)
}

test "any small plan has the model's outcome" (small: SmallPlan) {
  expect outcome(small.plan()) == model.outcome(small.plan())
}

test "busy plans have the model's outcome" (seed: u64) {
  var rng = random.new(seed)
  for _ in 0..20 {
    plan = busy_plan(edit rng)
    expect outcome(plan) == model.outcome(plan)
  }
}
