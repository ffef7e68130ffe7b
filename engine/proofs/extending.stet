// Lemmas which show that each segment adds just the schedules whose first prompt is in it.

part of curves

proof fn none_start_past_curve(
  rest: Shape,
  gap: Int,
  deadlines: [Deadline],
  start: Int,
  reached: Int,
  end: Int,
) {
  require can_follow(rest, gap, deadlines, start, end), start <= reached
  require reached >= end or tail_at(rest, reached + gap) is :zero
  claim none_start_in(rest, gap, deadlines, reached, max(start, end))

  prove every schedule: Schedule {
    not starts_in(rest, gap, deadlines, reached, max(start, end), schedule.times)
  } by {
    if starts_in(rest, gap, deadlines, reached, max(start, end), schedule.times) {
      tail_holds(rest, gap, reached + gap, schedule.times[1..])
    }
  }
}

proof fn none_start_without_slope(
  rest: Shape,
  gap: Int,
  deadlines: [Deadline],
  segment: Segment,
  known: [Shape],
) {
  spec tail = shape_of(segment.rest, known)

  require is_segment_of(rest, gap, deadlines, segment, known)
  require segment.slope is none

  claim none_start_in(rest, gap, deadlines, segment.start, segment.end)

  prove every schedule: Schedule {
    not starts_in(rest, gap, deadlines, segment.start, segment.end, schedule.times)
  } by {
    times = schedule.times
    if starts_in(rest, gap, deadlines, segment.start, segment.end, times) {
      tail_holds(rest, gap, segment.start + gap, times[1..])
      shapes.numbers_are_in_range(tail, gap, times[0] + gap, times[1..])
      if ticks_of(segment.reach) is some(reach) {
        shapes.number_tells_start(tail, gap, times[0] + reach, times[1..])
      }
    }
  }
}

proof fn sum_extends(
  shape: Shape,
  next: Shape,
  base: Shape,
  rest: Shape,
  gap: Int,
  deadlines: [Deadline],
  segment: Segment,
  known: [Shape],
  end: Int,
) {
  spec start = segment.start
  spec done = segment.end
  spec tail = shape_of(segment.rest, known)

  require start < done <= end, can_extend(base, rest, gap, deadlines, start, end)
  require is_extension(next, base, rest, gap, deadlines, done, end)
  require is_segment_of(rest, gap, deadlines, segment, known)
  require is_sum(shape, next, tail, segment)

  claim is_extension(shape, base, rest, gap, deadlines, start, end)

  tail_is_sound(rest, gap, start + gap)
  prove every schedule: Schedule {
    shapes.holds(shape, gap, schedule.times)
      == (shapes.holds(next, gap, schedule.times)
        or starts_in(rest, gap, deadlines, start, done, schedule.times))
  } by {
    times = schedule.times
    if times.size > 0 and shapes.starts_from(times[1..], start + gap) {
      tail_holds(rest, gap, start + gap, times[1..])
    }
  }
}
