// Says how segments cover open time, and which pieces and deadlines each one has.

part of curves

// How long after a prompt at this time it's too late for the next one, if it ever is.
pub spec fn reach_at(deadlines: [Deadline], gap: Int, time: Int) -> Int? {
  deadline = try deadlines.first_where(each => time < each.end)
  max(deadline.wait + 1, gap)
}

pub spec fn are_shortest_first(deadlines: [Deadline]) -> Bool {
  every j in 0..deadlines.size {
    every i in 0..j { deadlines[i].wait <= deadlines[j].wait }
  }
}

// The curve covers each time that a prompt from `start` up to `end` can lead to.
pub spec fn can_follow(rest: Shape, gap: Int, deadlines: [Deadline], start: Int, end: Int) -> Bool {
  are_shortest_first(deadlines)
    and if start < end and rest is :piece(after) {
      shapes.is_sound(rest, gap)
        and after.start <= start + gap
        and (after.left > 0
          or (after.end >= end + gap
            and every deadline in deadlines { after.end > deadline.end + deadline.wait }))
    }
}

// The time that the first `count` segments reach.
spec fn end_of(found: [Segment], count: Int, start: Int) -> Int {
  if 0 < count <= found.size { found[count - 1].end } else { start }
}

// The segments go on from `start`, with no time left out.
spec fn are_joined(found: [Segment], known: [Shape], start: Int, end: Int) -> Bool {
  every i, segment in found {
    segment.start == end_of(found, i, start)
      and start <= segment.start < segment.end <= end
      and is_known(segment.rest, known)
      and is_known(segment.late, known)
  }
}

spec fn reach_of(segment: Segment) -> Int? {
  if segment.reach is some(reach) { some(reach) } else { none }
}

// One piece covers the segment a gap later, and one or none covers it once it's too late.
spec fn is_covered_by(segment: Segment, rest: Shape, late: Shape, gap: Int) -> Bool {
  shapes.is_sound(rest, gap)
    and rest is :piece(after)
    and after.start <= segment.start + gap
    and after.end >= segment.end + gap
    and if segment.reach is some(reach) {
      reach >= gap
        and (after.left > 0 or after.end >= segment.end + reach)
        and late == tail_at(rest, segment.start + reach)
        and if late is :piece(part) { part.end >= segment.end + reach }
    }
}

spec fn is_segment_of(
  whole: Shape,
  gap: Int,
  deadlines: [Deadline],
  segment: Segment,
  known: [Shape],
) -> Bool {
  rest = shape_of(segment.rest, known)
  shapes.is_sound(whole, gap)
    and rest == tail_at(whole, segment.start + gap)
    and is_covered_by(segment, rest, shape_of(segment.late, known), gap)
    and every time in segment.start..segment.end {
      reach_at(deadlines, gap, time) == reach_of(segment)
    }
}
