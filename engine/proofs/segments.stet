// Lemmas which show that a segment's polynomial gives the ways to go on from it.

part of curves

proof fn all_ways_make_slope(segment: Segment, rest: Shape, gap: Int) {
  require is_covered_by(segment, rest, gap), is_late(:zero, segment, rest)
  require rest is :piece(after)
    and segment.origin == after.origin - gap
    and identical(segment.slope, after.ways)
  claim has_slope(segment, rest, gap)

  prove every time in segment.start..segment.end {
    shapes.missed(rest, ticks_of(segment.reach), time) == 0
  } by {
    if ticks_of(segment.reach) is some(reach) {
      tail_has_ways(rest, segment.start + reach, time + reach)
    }
  }
}

proof fn difference_makes_slope(segment: Segment, rest: Shape, late: Shape, gap: Int) {
  spec (start, origin) = (segment.start, segment.origin)

  require is_covered_by(segment, rest, gap), is_late(late, segment, rest)
  require rest is :piece(plus)
    and late is :piece(minus)
    and ticks_of(segment.reach) is some(reach)
    and minus.end >= segment.end + reach
    and if segment.end == start + 1 {
      origin == segment.end
        and polynomials.terms(segment.slope, 0, 1)
          == shapes.polynomial(plus, start + gap) - shapes.polynomial(minus, start + reach)
    } else {
      origin == min(plus.origin - gap, minus.origin - reach)
        and polynomials.is_difference(
          segment.slope,
          plus.ways,
          plus.origin - gap - origin,
          minus.ways,
          minus.origin - reach - origin,
        )
    }

  claim has_slope(segment, rest, gap)

  if rest is :piece(plus) and late is :piece(minus) and ticks_of(segment.reach) is some(reach) {
    tail_is_sound(rest, gap, start + reach)
    prove every time in start..segment.end {
      polynomials.terms(segment.slope, 0, origin - time)
        == shapes.ways(rest, time + gap) - shapes.ways(rest, time + reach)
    } by {
      tail_has_ways(rest, start + reach, time + reach)
      if segment.end > start + 1 {
        polynomials.difference_has_value(
          segment.slope,
          plus.ways,
          plus.origin - gap - origin,
          minus.ways,
          minus.origin - reach - origin,
          origin - time,
        )
      }
    }
  }
}
