// Lemmas which show that each segment adds just the schedules whose first prompt is in it.

part of curves

proof fn base_counts_past_curve(opening: Opening, reached: Int) {
  spec (rest, gap, deadlines) = (opening.rest, opening.gap, opening.deadlines)
  spec (base, start, end) = (opening.base, opening.start, opening.end)

  require can_extend(base, rest, gap, deadlines, start, end), start <= reached <= max(start, end)
  require reached >= end or tail_at(rest, reached + gap) is :zero

  claim counts_from(opening, base, reached)

  prove every schedule: Schedule {
    not starts_in(rest, gap, deadlines, reached, max(start, end), schedule.times)
  } by {
    if starts_in(rest, gap, deadlines, reached, max(start, end), schedule.times) {
      tail_holds(rest, gap, reached + gap, schedule.times[1..])
    }
  }
}

proof fn none_start_without_slope(opening: Opening, segment: Segment, known: [Shape]) {
  spec (rest, gap, deadlines) = (opening.rest, opening.gap, opening.deadlines)
  spec tail = shape_of(segment.rest, known)

  require is_segment_of(rest, gap, deadlines, segment, known), segment.slope is none

  claim none_start_in(rest, gap, deadlines, segment.start, segment.end)

  prove every schedule: Schedule {
    not starts_in(rest, gap, deadlines, segment.start, segment.end, schedule.times)
  } by {
    times = schedule.times
    if starts_in(rest, gap, deadlines, segment.start, segment.end, times) {
      tail_holds(rest, gap, segment.start + gap, times[1..])
      shapes.numbers_are_in_range(tail, gap, times[0] + gap, times[1..])
      if ticks_of(segment.reach) is some(reach) {
        shapes.number_tells_start(tail, gap, times[0] + reach, times[1..])
      }
    }
  }
}

proof fn sum_extends(
  opening: Opening,
  shape: Shape,
  next: Shape,
  segment: Segment,
  known: [Shape],
) {
  spec (rest, gap, deadlines) = (opening.rest, opening.gap, opening.deadlines)
  spec (base, start, done, end) = (opening.base, segment.start, segment.end, opening.end)

  require start < done <= end, can_extend(base, rest, gap, deadlines, start, end)
  require is_extension(next, base, rest, gap, deadlines, done, end)
  require is_segment_of(rest, gap, deadlines, segment, known)
  require is_sum(shape, next, shape_of(segment.rest, known), segment)

  claim is_extension(shape, base, rest, gap, deadlines, start, end)

  tail_is_sound(rest, gap, start + gap)
  prove every schedule: Schedule {
    shapes.holds(shape, gap, schedule.times)
      == (shapes.holds(next, gap, schedule.times)
        or starts_in(rest, gap, deadlines, start, done, schedule.times))
  } by {
    times = schedule.times
    if times.size > 0 and shapes.starts_from(times[1..], start + gap) {
      tail_holds(rest, gap, start + gap, times[1..])
    }
  }
}

proof fn segment_extends(
  opening: Opening,
  before: Shape,
  after: Shape,
  segment: Segment,
  known: [Shape],
) {
  require is_next(opening, before, segment, known)
  require if segment.slope is none {
    after == before
  } else {
    after is :piece(part)
      and is_padded(part.next, before, opening.gap, segment.end)
      and is_sum(after, part.next, shape_of(segment.rest, known), segment)
  }

  claim counts_from(opening, after, segment.start)

  if segment.slope is none {
    none_start_without_slope(opening, segment, known)
  } else if after is :piece(part) {
    sum_extends(opening, after, part.next, segment, known)
  }
}
