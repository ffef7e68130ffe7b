// Says what shape a curve has, and what it means to extend one or search it.

part of curves

// `known` has the shape of each piece that has been added so far.
pub spec fn is_known(curve: Curve?, known: [Shape]) -> Bool {
  if curve is some(id) { Int(id) < known.size }
}

pub spec fn shape_of(curve: Curve?, known: [Shape]) -> Shape {
  if curve is some(id) and Int(id) < known.size { known[Int(id)] } else { :zero }
}

spec fn are_links_known(piece: Piece, known: [Shape]) -> Bool {
  is_known(piece.rest, known) and is_known(piece.next, known)
}

// The most pieces that a chain of links can have, if it starts with this one.
spec fn most_pieces(curve: Curve?) -> Int {
  if curve is some(id) { Int(id) + 1 } else { 0 }
}

spec fn shape_of_piece(piece: Piece, known: [Shape]) -> Shape {
  rest = shape_of(piece.rest, known)
  next = shape_of(piece.next, known)
  :piece(Part {
    left: if rest is :piece(part) {
      part.left + 1
    } else if next is :piece(part) {
      part.left
    } else {
      0
    },
    start: piece.start,
    end: piece.end,
    origin: piece.origin,
    ways: piece.ways,
    rest,
    reach: if piece.has_deadline { some(piece.reach) } else { none },
    next,
  })
}

// The shape counts just the empty schedule.
pub spec fn is_finished(shape: Shape, gap: Int, end: Int) -> Bool {
  shapes.is_sound(shape, gap)
    and shape is :piece(part)
    and part.left == 0
    and part.start == end
    and part.end == end + gap
}

// The shape counts the same schedules as `base`, and starts by `start`.
pub spec fn is_padded(shape: Shape, base: Shape, gap: Int, start: Int) -> Bool {
  is_extension(shape, base, :zero, gap, [], start, start)
}

// The shape counts the schedules of `base`, and those with a first prompt from `start` up to `end`
// that goes on in time with one of `rest`'s.
pub spec fn is_extension(
  shape: Shape,
  base: Shape,
  rest: Shape,
  gap: Int,
  deadlines: [Deadline],
  start: Int,
  end: Int,
) -> Bool {
  shapes.is_sound(shape, gap)
    and (if base is :piece(was) {
      shape is :piece(now)
        and now.start == min(start, was.start)
        and now.left == was.left
        and (now.left > 0 or now.end == was.end)
    } else if shape is :piece(now) {
      start < end
        and now.start == start
        and rest is :piece(after)
        and now.left == after.left + 1
        and now.left > 0
    } else {
      true
    })
    and every schedule: Schedule {
      shapes.holds(shape, gap, schedule.times)
        == (shapes.holds(base, gap, schedule.times)
          or starts_in(rest, gap, deadlines, start, end, schedule.times))
    }
}

pub spec fn starts_in(
  rest: Shape,
  gap: Int,
  deadlines: [Deadline],
  start: Int,
  end: Int,
  times: [Int],
) -> Bool {
  times.size > 0
    and start <= times[0] < end
    and shapes.starts_from(times[1..], times[0] + gap)
    and shapes.is_in_reach(reach_at(deadlines, gap, times[0]), times)
    and shapes.holds(rest, gap, times[1..])
}

// How long after a prompt at this time it's too late for the next one, if it ever is.
pub spec fn reach_at(deadlines: [Deadline], gap: Int, time: Int) -> Int? {
  deadline = try deadlines.first_where(each => time < each.end)
  max(deadline.wait + 1, gap)
}

// What `extend_open` needs of its curves.
pub spec fn can_extend(
  base: Shape,
  rest: Shape,
  gap: Int,
  deadlines: [Deadline],
  start: Int,
  end: Int,
) -> Bool {
  shapes.is_sound(base, gap)
    and (if base is :piece(was) { end <= was.start <= max(start, end) })
    and can_follow(rest, gap, deadlines, start, end)
    and if start < end and rest is :piece(after) and base is :piece(was) {
      was.left == after.left + 1
    }
}

// The curve covers each time that a prompt from `start` up to `end` can lead to.
pub spec fn can_follow(rest: Shape, gap: Int, deadlines: [Deadline], start: Int, end: Int) -> Bool {
  are_shortest_first(deadlines)
    and if start < end and rest is :piece(after) {
      shapes.is_sound(rest, gap)
        and after.start <= start + gap
        and (after.left > 0
          or (after.end >= end + gap
            and every deadline in deadlines { after.end > deadline.end + deadline.wait }))
    }
}

pub spec fn are_shortest_first(deadlines: [Deadline]) -> Bool {
  every j in 0..deadlines.size {
    every i in 0..j { deadlines[i].wait <= deadlines[j].wait }
  }
}

spec fn part_of(curve: Curve, known: [Shape]) -> Part {
  if shape_of(curve, known) is :piece(part) { return part }
  Part { left: 0, start: 0, end: 0, origin: 0, ways: none, rest: :zero, reach: none, next: :zero }
}

// The schedule that has `wanted` after it begins with `times`. It goes on with the one in `shape`
// that has `skip` after it, which starts at `from` or later.
spec fn is_search(
  whole: Shape,
  gap: Int,
  count: Int,
  wanted: Int,
  times: [Int],
  skip: Int,
  shape: Shape,
  from: Int,
) -> Bool {
  shapes.is_sound(shape, gap)
    and shape is :piece(part)
    and part.left == count - times.size
    and part.start <= from < part.end
    and 0 <= skip < shapes.ways(shape, from)
    and shapes.leads_to(whole, gap, wanted, times, skip, shape, from)
}

// What's left of a curve from the piece that has this time.
spec fn tail_at(shape: Shape, time: Int) -> Shape {
  match shape {
    :zero => :zero
    :piece(part) => if time < part.end { shape } else { tail_at(part.next, time) }
  }
}

// The time that the first `count` segments reach.
spec fn end_of(found: [Segment], count: Int, start: Int) -> Int {
  if 0 < count <= found.size { found[count - 1].end } else { start }
}

// The segments go on from `start`, with no time left out.
spec fn are_joined(found: [Segment], known: [Shape], start: Int, end: Int) -> Bool {
  every i, segment in found {
    segment.start == end_of(found, i, start)
      and start <= segment.start < segment.end <= end
      and is_known(segment.rest, known)
      and is_known(segment.late, known)
  }
}

spec fn reach_of(segment: Segment) -> Int? {
  if segment.reach is some(reach) { some(reach) } else { none }
}

// One piece covers the segment a gap later, and one or none covers it once it's too late.
spec fn is_covered_by(segment: Segment, rest: Shape, late: Shape, gap: Int) -> Bool {
  shapes.is_sound(rest, gap)
    and rest is :piece(after)
    and after.start <= segment.start + gap
    and after.end >= segment.end + gap
    and if segment.reach is some(reach) {
      reach >= gap
        and (after.left > 0 or after.end >= segment.end + reach)
        and late == tail_at(rest, segment.start + reach)
        and if late is :piece(part) { part.end >= segment.end + reach }
    }
}

spec fn is_segment_of(
  whole: Shape,
  gap: Int,
  deadlines: [Deadline],
  segment: Segment,
  known: [Shape],
) -> Bool {
  rest = shape_of(segment.rest, known)
  shapes.is_sound(whole, gap)
    and rest == tail_at(whole, segment.start + gap)
    and is_covered_by(segment, rest, shape_of(segment.late, known), gap)
    and every time in segment.start..segment.end {
      reach_at(deadlines, gap, time) == reach_of(segment)
    }
}

// The shape is one piece that sums a slope over a segment, and goes on to `next`.
spec fn is_sum(
  shape: Shape,
  next: Shape,
  rest: Shape,
  segment: Segment,
  slope: Polynomial,
  origin: Int,
) -> Bool {
  shape is :piece(part)
    and rest is :piece(after)
    and part.next == next
    and part.rest == rest
    and part.start == segment.start
    and part.end == segment.end
    and part.reach == reach_of(segment)
    and part.left == after.left + 1
    and part.origin == origin
    and identical(polynomials.slope_of(part.ways), slope)
    and shapes.polynomial(part, part.end) == shapes.total(next)
}

// No prompt from `start` up to `end` leads anywhere.
spec fn none_start_in(rest: Shape, gap: Int, deadlines: [Deadline], start: Int, end: Int) -> Bool {
  opaque
  every schedule: Schedule {
    not starts_in(rest, gap, deadlines, start, end, schedule.times)
  }
}
