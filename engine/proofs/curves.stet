// Lemmas that tie the code of curves to their shapes.

part of curves

proof fn search_finds_prompt(
  whole: Shape,
  gap: Int,
  count: Int,
  wanted: Int,
  times: [Int],
  skip: Int,
  part: Part,
  from: Int,
  time: Int,
) {
  require is_search(whole, gap, count, wanted, times, skip, :piece(part), from), times.size < count
  require part.start <= time < part.end

  spec after = shapes.ways(:piece(part), time + 1)

  require after <= skip < shapes.ways(:piece(part), time)

  spec left = skip - after + shapes.missed(part.rest, part.reach, time)
  claim left == skip - shapes.ways(:piece(part), time) + shapes.ways(part.rest, time + gap)
  claim is_search(whole, gap, count, wanted, times + [time], left, part.rest, time + gap)

  if time < from { shapes.ways_never_rise(:piece(part), gap, time + 1, from) }
  shapes.ways_add_up(part, gap, time)
  shapes.ways_never_rise(part.rest, gap, time + gap, time + max(part.reach else gap, gap))
  shapes.leads_to_rest(whole, gap, wanted, times, skip, part, from, time)
}

proof fn tail_is_sound(shape: Shape, gap: Int, time: Int) {
  require shapes.is_sound(shape, gap)
  claim shapes.is_sound(tail_at(shape, time), gap)
  claim if tail_at(shape, time) is :piece(tail) {
    shape is :piece(part)
      and part.left == tail.left
      and tail.start <= max(part.start, time)
      and time < tail.end
      and (part.left > 0 or tail.end == part.end)
  }

  if shape is :piece(part) { tail_is_sound(part.next, gap, time) }
}

proof fn tail_holds(shape: Shape, gap: Int, time: Int, times: [Int]) {
  require shapes.is_sound(shape, gap), shapes.starts_from(times, time)
  require if shape is :piece(part) { part.left > 0 or time < part.end }
  claim shapes.holds(tail_at(shape, time), gap, times) == shapes.holds(shape, gap, times)

  if shape is :piece(part) and time >= part.end { tail_holds(part.next, gap, time, times) }
}

proof fn tail_of_tail(shape: Shape, time: Int, later: Int) {
  claim if time <= later {
    tail_at(tail_at(shape, time), later) == tail_at(shape, later)
  }

  if shape is :piece(part) { tail_of_tail(part.next, time, later) }
}

proof fn tail_has_ways(shape: Shape, time: Int, later: Int) {
  require time <= later
  claim shapes.ways(tail_at(shape, time), later) == shapes.ways(shape, later)

  if shape is :piece(part) { tail_has_ways(part.next, time, later) }
}

proof fn makes_slope(
  segment: Segment,
  rest: Shape,
  late: Shape,
  gap: Int,
  slope: Polynomial,
  origin: Int,
) {
  require is_covered_by(segment, rest, late, gap)
  require rest is :piece(after)
    and if segment.reach is some(reach) and late is :piece(part) {
      if segment.end == segment.start + 1 {
        origin == segment.end
          and polynomials.terms(slope, 0, 1)
            == shapes.polynomial(after, segment.start + gap)
              - shapes.polynomial(part, segment.start + reach)
      } else {
        origin == min(after.origin - gap, part.origin - reach)
          and polynomials.is_difference(
            slope,
            after.ways,
            after.origin - gap - origin,
            part.ways,
            part.origin - reach - origin,
          )
      }
    } else {
      origin == after.origin - gap and identical(slope, after.ways)
    }

  claim segment.end <= origin
  claim shapes.is_slope(slope, origin, rest, gap, reach_of(segment), segment.start, segment.end)

  tail_is_sound(rest, gap, segment.start + (segment.reach else gap))
  prove every time in segment.start..segment.end {
    polynomials.terms(slope, 0, origin - time)
      == shapes.ways(rest, time + gap) - shapes.missed(rest, reach_of(segment), time)
  } by {
    if segment.reach is some(reach) {
      tail_has_ways(rest, segment.start + reach, time + reach)
      if segment.end > segment.start + 1 and rest is :piece(after) and late is :piece(part) {
        polynomials.difference_has_value(
          slope,
          after.ways,
          after.origin - gap - origin,
          part.ways,
          part.origin - reach - origin,
          origin - time,
        )
      }
    }
  }
}

proof fn none_start_past_curve(
  rest: Shape,
  gap: Int,
  deadlines: [Deadline],
  start: Int,
  reached: Int,
  end: Int,
) {
  require can_follow(rest, gap, deadlines, start, end), start <= reached
  require reached >= end or tail_at(rest, reached + gap) is :zero
  claim none_start_in(rest, gap, deadlines, reached, max(start, end))

  prove every schedule: Schedule {
    not starts_in(rest, gap, deadlines, reached, max(start, end), schedule.times)
  } by {
    if starts_in(rest, gap, deadlines, reached, max(start, end), schedule.times) {
      tail_holds(rest, gap, reached + gap, schedule.times[1..])
    }
  }
}

proof fn none_start_without_slope(
  rest: Shape,
  gap: Int,
  deadlines: [Deadline],
  segment: Segment,
  known: [Shape],
  origin: Int,
) {
  spec tail = shape_of(segment.rest, known)

  require is_segment_of(rest, gap, deadlines, segment, known)
  require shapes.is_slope(none, origin, tail, gap, reach_of(segment), segment.start, segment.end)

  claim none_start_in(rest, gap, deadlines, segment.start, segment.end)

  prove every schedule: Schedule {
    not starts_in(rest, gap, deadlines, segment.start, segment.end, schedule.times)
  } by {
    times = schedule.times
    if starts_in(rest, gap, deadlines, segment.start, segment.end, times) {
      tail_holds(rest, gap, segment.start + gap, times[1..])
      shapes.numbers_are_in_range(tail, gap, times[0] + gap, times[1..])
      if segment.reach is some(reach) {
        shapes.number_tells_start(tail, gap, times[0] + reach, times[1..])
      }
    }
  }
}

proof fn sum_extends(
  shape: Shape,
  next: Shape,
  base: Shape,
  rest: Shape,
  gap: Int,
  deadlines: [Deadline],
  segment: Segment,
  known: [Shape],
  slope: Polynomial,
  origin: Int,
  end: Int,
) {
  spec start = segment.start
  spec done = segment.end
  spec tail = shape_of(segment.rest, known)

  require start < done <= end, can_extend(base, rest, gap, deadlines, start, end)
  require is_extension(next, base, rest, gap, deadlines, done, end)
  require is_segment_of(rest, gap, deadlines, segment, known)
  require is_sum(shape, next, tail, segment, slope, origin)
  require done <= origin, shapes.is_slope(slope, origin, tail, gap, reach_of(segment), start, done)

  claim is_extension(shape, base, rest, gap, deadlines, start, end)

  tail_is_sound(rest, gap, start + gap)
  prove every schedule: Schedule {
    shapes.holds(shape, gap, schedule.times)
      == (shapes.holds(next, gap, schedule.times)
        or starts_in(rest, gap, deadlines, start, done, schedule.times))
  } by {
    times = schedule.times
    if times.size > 0 and shapes.starts_from(times[1..], start + gap) {
      tail_holds(rest, gap, start + gap, times[1..])
    }
  }
}
