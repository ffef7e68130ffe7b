// Says what a position is, and what it means to draw one.

part of moments

// How many positions there are. The claims of `get` say that each has a valid schedule, and that
// each valid schedule has just one.
pub spec fn Schedules.size(self) -> Int { @valid.value() }

pub spec fn Schedules.position_of(self, times: [Int]) -> Int {
  position_in(shape_of(@curve, @curves.shapes), times)
}

// Positions follow dictionary order.
pub proof fn positions_are_in_order(schedules: Schedules, a: [Int], b: [Int]) {
  require rules.is_valid(schedules.plan, schedules.sent, schedules.from, a)
  require rules.is_valid(schedules.plan, schedules.sent, schedules.from, b)
  claim (schedules.position_of(a) < schedules.position_of(b)) == rules.comes_before(a, b)

  shapes.numbers_are_in_order(
    shape_of(schedules.curve, schedules.curves.shapes),
    schedules.plan.gap,
    a,
    b,
  )
}

spec fn position_in(shape: Shape, times: [Int]) -> Int {
  shapes.total(shape) - 1 - shapes.later_than(shape, times)
}

// The shape's first `valid` schedules are just the plan's valid ones, and there's at least one.
spec fn counts_valid(shape: Shape, valid: Int, plan: Plan, sent: [Int], from: Int) -> Bool {
  shapes.is_sound(shape, plan.gap)
    and shape is :piece(part)
    and part.left == plan.count - sent.size
    and valid <= shapes.total(shape)
    and rules.fits(plan, sent, from, plan.count)
    and every schedule: Schedule {
      (shapes.holds(shape, plan.gap, schedule.times) and position_in(shape, schedule.times) < valid)
        == rules.is_valid(plan, sent, from, schedule.times)
    }
}

spec fn is_one_draw(plan: Plan, sent: [Int], from: Int, times: [Int]) -> Bool {
  Schedules.draw.calls.size == 1
    and any Schedules.draw(all) returned drawn {
      identical(all.plan, plan) and all.sent == sent and all.from == from and drawn == times
    }
}

// One number was drawn from all of those below the total, and the times are at that position.
spec fn Schedules.is_at_random_position(self, times: [Int]) -> Bool {
  uniform.below.calls.size == 1 and any uniform.below(bound, _) returned position {
    bound.value() == @size() and @position_of(times) == position.value()
  }
}
