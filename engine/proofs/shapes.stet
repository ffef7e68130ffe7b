// Lemmas about the values of a curve.

part of shapes

spec fn piece_count(shape: Shape) -> Int {
  claim result >= 0

  match shape {
    :zero => 0
    :piece(part) => 1 + piece_count(part.rest) + piece_count(part.next)
  }
}

pub proof fn slope_at(
  slope: Polynomial,
  origin: Int,
  rest: Shape,
  gap: Int,
  reach: Int?,
  start: Int,
  end: Int,
  time: Int,
) {
  require is_slope(slope, origin, rest, gap, reach, start, end), start <= time < end
  claim terms(slope, 0, origin - time) == ways(rest, time + gap) - missed(rest, reach, time)
}
