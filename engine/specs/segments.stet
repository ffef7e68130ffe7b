// Says how segments cover open time, and which pieces and deadlines each one has.

part of curves

// How long after a prompt at this time it's too late for the next one, if it ever is.
pub spec fn reach_at(deadlines: [Deadline], gap: Int, time: Int) -> Int? {
  deadline = try deadlines.first_where(each => time < each.end)
  max(deadline.wait + 1, gap)
}

pub spec fn are_shortest_first(deadlines: [Deadline]) -> Bool {
  every j in 0..deadlines.size {
    every i in 0..j { deadlines[i].wait <= deadlines[j].wait }
  }
}

// The curve covers each time that a prompt from `start` up to `end` can lead to.
pub spec fn can_follow(rest: Shape, gap: Int, deadlines: [Deadline], start: Int, end: Int) -> Bool {
  are_shortest_first(deadlines)
    and if start < end and rest is :piece(after) {
      shapes.is_sound(rest, gap)
        and after.start <= start + gap
        and (after.left > 0
          or (after.end >= end + gap
            and every deadline in deadlines { after.end > deadline.end + deadline.wait }))
    }
}

// The time that the first `count` segments reach.
spec fn end_of(found: [Segment], count: Int, start: Int) -> Int {
  if 0 < count <= found.size { found[count - 1].end } else { start }
}

// The segments go on from `start`, with no time left out.
spec fn are_joined(found: [Segment], known: [Shape], start: Int, end: Int) -> Bool {
  every i, segment in found {
    segment.start == end_of(found, i, start)
      and start <= segment.start < segment.end <= end
      and is_known(segment.rest, known)
  }
}

// One piece covers the segment a gap later.
spec fn is_covered_by(segment: Segment, rest: Shape, gap: Int) -> Bool {
  shapes.is_sound(rest, gap)
    and rest is :piece(after)
    and after.start <= segment.start + gap
    and after.end >= segment.end + gap
    and if ticks_of(segment.reach) is some(reach) {
      reach >= gap and (after.left > 0 or after.end >= segment.end + reach)
    }
}

// `late` is what's left of `rest` once it's too late to follow the segment's first tick.
spec fn is_late(late: Shape, segment: Segment, rest: Shape) -> Bool {
  if ticks_of(segment.reach) is some(reach) { late == tail_at(rest, segment.start + reach) }
}

// The segment's polynomial gives the ways to go on from each of its ticks.
spec fn has_slope(segment: Segment, rest: Shape, gap: Int) -> Bool {
  reach = ticks_of(segment.reach)
  segment.end <= segment.origin
    and shapes.is_slope(segment.slope, segment.origin, rest, gap, reach, segment.start, segment.end)
}

spec fn is_segment_of(
  whole: Shape,
  gap: Int,
  deadlines: [Deadline],
  segment: Segment,
  known: [Shape],
) -> Bool {
  rest = shape_of(segment.rest, known)
  shapes.is_sound(whole, gap)
    and rest == tail_at(whole, segment.start + gap)
    and is_covered_by(segment, rest, gap)
    and has_slope(segment, rest, gap)
    and every time in segment.start..segment.end {
      reach_at(deadlines, gap, time) == ticks_of(segment.reach)
    }
}
