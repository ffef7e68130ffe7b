// Compares the package with the model. Each valid schedule has to be at exactly one position, and
// each refusal has to give the model's numbers.

import random
import ../moments { Plan }
import ./helpers { listed }
import ./model { Outcome, SmallPlan, SmallTick, busy_plan, ragged_plan, random_span }

fn outcome(plan: Plan, sent: [Int], from: Int) -> Outcome {
  all = listed(plan, sent, from) catch reason { return :refused(reason) }
  :schedules(all)
}

test "any small plan has the model's outcome" (small: SmallPlan) {
  expect outcome(small.plan(), [], 0) == model.outcome(small.plan(), [], 0)
}

test "busy plans have the model's outcome" (seed: u64) {
  var rng = random.new(seed)
  for _ in 0..20 {
    plan = busy_plan(edit rng)
    expect outcome(plan, [], 0) == model.outcome(plan, [], 0)
  }
}

test "any small redraw has the model's outcome" (
  small: SmallPlan,
  sent: List<SmallTick>,
  from: SmallTick,
) {
  times: List<Int> = sent.map(time => Int(time))
  expect outcome(small.plan(), times, from) == model.outcome(small.plan(), times, from)
}

test "busy redraws have the model's outcome" (seed: u64) {
  var rng = random.new(seed)
  for _ in 0..20 {
    plan = busy_plan(edit rng)
    sent = List.filled_by(rng.between(0, 2), _ => rng.between(-2, 6))
    from = rng.between(-1, 7)
    expect outcome(plan, sent, from) == model.outcome(plan, sent, from)
  }
}

fn limited_plan(edit rng: random.Rng) -> Plan {
  plan = if rng.chance(0.5) { busy_plan(edit rng) } else { ragged_plan(edit rng) }
  Plan { ..plan, longest_silence: rng.between(1, 6) }
}

test "plans and redraws with a limit on silence have the model's outcome" (seed: u64) {
  var rng = random.new(seed)
  for _ in 0..20 {
    plan = limited_plan(edit rng)
    expect outcome(plan, [], 0) == model.outcome(plan, [], 0)

    sent = List.filled_by(rng.between(0, 2), _ => rng.between(-2, 6))
    from = rng.between(-1, 7)
    expect outcome(plan, sent, from) == model.outcome(plan, sent, from)
  }
}

test "the smallest limit is the least that any of the model's schedules needs" (seed: u64) {
  var rng = random.new(seed)
  for _ in 0..20 {
    plan = limited_plan(edit rng)
    sent = List.filled_by(rng.between(0, 1), _ => rng.between(-2, 6))
    from = rng.between(-5, 7)
    match model.outcome(Plan { ..plan, longest_silence: none }, sent, from) {
      :refused(reason) => expect plan.smallest_limit(sent, from) fails reason
      :schedules(all) => {
        needed = all.map(times => max(model.longest_silence(plan, sent, times), 1))
        expect needed.min() == Int(plan.smallest_limit(sent, from))
      }
    }
  }
}

test "blocking out a span gives an answer that the model allows" (seed: u64) {
  var rng = random.new(seed)
  for _ in 0..20 {
    plan = if rng.chance(0.5) { busy_plan(edit rng) } else { limited_plan(edit rng) }
    blackout = random_span(edit rng, 4)
    sent = List.filled_by(rng.between(0, 1), _ => rng.between(-2, 4))
    from = rng.between(-1, 4)

    // Most of these were drawn from the plan, before time went on. The rest can be anything.
    var to_come = List.filled_by(rng.between(0, 3), _ => rng.between(0, 16))
    if rng.chance(0.8) and model.outcome(plan, sent, -1) is :schedules(all) {
      to_come = all[rng.below(all.size)]
    }

    var blocked = copy plan
    match model.block_out(plan, blackout, sent, from, to_come) {
      :refused(reason) => expect blocked.block_out(blackout, sent, from, to_come) fails reason
      :schedules(answers) => expect answers.has(blocked.block_out(blackout, sent, from, to_come))
    }

    expect blocked == Plan { ..plan, blackouts: plan.blackouts + [blackout] }
  }
}
