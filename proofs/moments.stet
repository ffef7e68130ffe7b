// Lemmas that tie the positions of a Schedules to its plan.

part of moments

// The shape counts just the plan's valid schedules, and there's at least one.
spec fn counts_valid(shape: Shape, plan: Plan, sent: [Int], from: Int) -> Bool {
  shapes.is_sound(shape, plan.gap)
    and shape is :piece(part)
    and part.left == plan.count - sent.size
    and rules.fits(plan, sent, from, plan.count)
    and every schedule: Schedule {
      shapes.holds(shape, plan.gap, schedule.times)
        == rules.is_valid(plan, sent, from, schedule.times)
    }
}

proof fn valid_has_position(schedules: Schedules, schedule: Schedule) {
  require rules.is_valid(schedules.plan, schedules.sent, schedules.from, schedule.times)

  spec shape = shape_of(schedules.curve, schedules.curves.shapes)
  claim shapes.holds(shape, schedules.plan.gap, schedule.times)
  claim 0 <= schedules.position_of(schedule.times) < schedules.size()

  if shape is :piece(part) {
    shapes.numbers_are_in_range(shape, schedules.plan.gap, part.start, schedule.times)
  }
}

proof fn has_a_position(schedules: Schedules) {
  claim schedules.size() >= 1

  prove every schedule: Schedule {
    if rules.is_valid(schedules.plan, schedules.sent, schedules.from, schedule.times) {
      schedules.size() >= 1
    }
  } by {
    valid_has_position(schedules, schedule)
  }
}
