// Says which schedules a curve counts once it has been extended.

part of curves

// The shape counts just the empty schedule.
pub spec fn is_finished(shape: Shape, gap: Int, end: Int) -> Bool {
  shapes.is_sound(shape, gap)
    and shape is :piece(part)
    and part.left == 0
    and part.start == end
    and part.end == end + gap
}

// The shape counts the same schedules as `base`, and starts by `start`.
pub spec fn is_padded(shape: Shape, base: Shape, gap: Int, start: Int) -> Bool {
  is_extension(shape, base, :zero, gap, [], start, start)
}

// The shape counts the schedules of `base`, and those with a first prompt from `start` up to `end`
// that goes on in time with one of `rest`'s.
pub spec fn is_extension(
  shape: Shape,
  base: Shape,
  rest: Shape,
  gap: Int,
  deadlines: [Deadline],
  start: Int,
  end: Int,
) -> Bool {
  shapes.is_sound(shape, gap)
    and (if base is :piece(was) {
      shape is :piece(now)
        and now.start == min(start, was.start)
        and now.left == was.left
        and (now.left > 0 or now.end == was.end)
    } else if shape is :piece(now) {
      start < end
        and now.start == start
        and rest is :piece(after)
        and now.left == after.left + 1
        and now.left > 0
    } else {
      true
    })
    and every schedule: Schedule {
      shapes.holds(shape, gap, schedule.times)
        == (shapes.holds(base, gap, schedule.times)
          or starts_in(rest, gap, deadlines, start, end, schedule.times))
    }
}

pub spec fn starts_in(
  rest: Shape,
  gap: Int,
  deadlines: [Deadline],
  start: Int,
  end: Int,
  times: [Int],
) -> Bool {
  times.size > 0
    and start <= times[0] < end
    and shapes.starts_from(times[1..], times[0] + gap)
    and shapes.is_in_reach(reach_at(deadlines, gap, times[0]), times)
    and shapes.holds(rest, gap, times[1..])
}

// What `extend_open` needs of its curves.
pub spec fn can_extend(
  base: Shape,
  rest: Shape,
  gap: Int,
  deadlines: [Deadline],
  start: Int,
  end: Int,
) -> Bool {
  shapes.is_sound(base, gap)
    and (if base is :piece(was) { end <= was.start <= max(start, end) })
    and can_follow(rest, gap, deadlines, start, end)
    and if start < end and rest is :piece(after) and base is :piece(was) {
      was.left == after.left + 1
    }
}

// The shape is one piece that sums a slope over a segment, and goes on to `next`.
spec fn is_sum(shape: Shape, next: Shape, rest: Shape, segment: Segment) -> Bool {
  shape is :piece(part)
    and rest is :piece(after)
    and part.next == next
    and part.rest == rest
    and part.start == segment.start
    and part.end == segment.end
    and part.reach == ticks_of(segment.reach)
    and part.left == after.left + 1
    and part.origin == segment.origin
    and identical(polynomials.slope_of(part.ways), segment.slope)
    and shapes.polynomial(part, part.end) == shapes.total(next)
}

// No prompt from `start` up to `end` leads anywhere.
spec fn none_start_in(rest: Shape, gap: Int, deadlines: [Deadline], start: Int, end: Int) -> Bool {
  opaque
  every schedule: Schedule {
    not starts_in(rest, gap, deadlines, start, end, schedule.times)
  }
}

// What `extend_open` is asked to do.
spec data Opening {
  base: Shape,
  rest: Shape,
  gap: Int,
  deadlines: List<Deadline>,
  start: Int,
  end: Int,
}

// The shape counts what it should from this time on. It may start later, if no prompt in between
// leads anywhere.
spec fn counts_from(opening: Opening, shape: Shape, time: Int) -> Bool {
  Opening { base, rest, gap, deadlines, end, .. } = opening
  any built in time..=max(time, end) {
    is_extension(shape, base, rest, gap, deadlines, built, end)
      and none_start_in(rest, gap, deadlines, time, built)
  }
}

// The segment is the latest of the opening's that the shape doesn't count yet.
spec fn is_next(opening: Opening, shape: Shape, segment: Segment, known: [Shape]) -> Bool {
  Opening { base, rest, gap, deadlines, start, end } = opening
  can_extend(base, rest, gap, deadlines, start, end)
    and start <= segment.start < segment.end <= end
    and is_segment_of(rest, gap, deadlines, segment, known)
    and counts_from(opening, shape, segment.end)
}
