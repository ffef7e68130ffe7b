// Lemmas which show that a segment's polynomial gives the ways to go on from it.

part of curves

proof fn makes_slope(
  segment: Segment,
  rest: Shape,
  late: Shape,
  gap: Int,
  slope: Polynomial,
  origin: Int,
) {
  require is_covered_by(segment, rest, late, gap)
  require rest is :piece(after)
    and if segment.reach is some(reach) and late is :piece(part) {
      if segment.end == segment.start + 1 {
        origin == segment.end
          and polynomials.terms(slope, 0, 1)
            == shapes.polynomial(after, segment.start + gap)
              - shapes.polynomial(part, segment.start + reach)
      } else {
        origin == min(after.origin - gap, part.origin - reach)
          and polynomials.is_difference(
            slope,
            after.ways,
            after.origin - gap - origin,
            part.ways,
            part.origin - reach - origin,
          )
      }
    } else {
      origin == after.origin - gap and identical(slope, after.ways)
    }

  claim segment.end <= origin
  claim shapes.is_slope(slope, origin, rest, gap, reach_of(segment), segment.start, segment.end)

  tail_is_sound(rest, gap, segment.start + (segment.reach else gap))
  prove every time in segment.start..segment.end {
    polynomials.terms(slope, 0, origin - time)
      == shapes.ways(rest, time + gap) - shapes.missed(rest, reach_of(segment), time)
  } by {
    if segment.reach is some(reach) {
      tail_has_ways(rest, segment.start + reach, time + reach)
      if segment.end > segment.start + 1 and rest is :piece(after) and late is :piece(part) {
        polynomials.difference_has_value(
          slope,
          after.ways,
          after.origin - gap - origin,
          part.ways,
          part.origin - reach - origin,
          origin - time,
        )
      }
    }
  }
}
