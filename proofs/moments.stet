// Lemmas that tie the positions of a Schedules to its plan.

part of moments

proof fn valid_come_first(shape: Shape, layout: Layout, count: Int, deadline: Time?) {
  require shape is :piece(_), counting.counts_schedules(shape, layout, count)
  require deadlines.is_for_first_prompt(deadline, layout)

  spec valid = shapes.total(shape)
    - if deadline is some(due) { shapes.ways(shape, due + 1) } else { 0 }
  claim 0 <= valid <= shapes.total(shape)
  claim every schedule: Schedule {
    if shapes.holds(shape, layout.gap, schedule.times) {
      layout.begins_in_time(schedule.times) == (position_in(shape, schedule.times) < valid)
    }
  } by {
    // The first silence is short enough just when the first prompt is by the deadline.
    deadlines.first_is_in_time(deadline, layout, schedule.times)
    if deadline is some(due) {
      shapes.number_tells_start(shape, layout.gap, due + 1, schedule.times)
    } else if shape is :piece(part) {
      shapes.numbers_are_in_range(shape, layout.gap, part.start, schedule.times)
    }
  }

  if shape is :piece(part) {
    shapes.ways_never_rise(
      shape,
      layout.gap,
      part.start,
      if deadline is some(due) { due + 1 } else { part.start },
    )
  }
}

proof fn valid_has_position(schedules: Schedules, schedule: Schedule) {
  require rules.is_valid(schedules.plan, schedules.sent, schedules.from, schedule.times)

  spec shape = shape_of(schedules.curve, schedules.curves.shapes)
  claim shapes.holds(shape, schedules.plan.gap, schedule.times)
  claim 0 <= schedules.position_of(schedule.times) < schedules.size()

  if shape is :piece(part) {
    shapes.numbers_are_in_range(shape, schedules.plan.gap, part.start, schedule.times)
  }
}

proof fn has_a_position(schedules: Schedules) {
  claim schedules.size() >= 1

  prove every schedule: Schedule {
    if rules.is_valid(schedules.plan, schedules.sent, schedules.from, schedule.times) {
      schedules.size() >= 1
    }
  } by {
    valid_has_position(schedules, schedule)
  }
}
