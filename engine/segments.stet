// Splits open time into segments, and finds the ways to go on from a prompt in each.
//
// A segment's cost usually doesn't depend on its length. But deadlines cut the segments ever
// shorter, and give each one a new polynomial, with a term for each prompt that's left. So one that
// would have far more terms than ticks is counted a tick at a time instead.

part of curves

// A prompt before `end` has to be followed by another within `wait` ticks. A list of these has
// the shortest wait first. If none of them applies, the prompt can be the last.
pub data Deadline { end: Time, wait: Time }

// Open time in which one polynomial gives the ways to go on from a prompt.
data Segment {
  start: Time,
  end: Time,
  // The piece that a prompt here leads to, a gap later.
  rest: Curve,
  reach: Reach?,
  // The ways to go on, as a polynomial in `origin` less the time.
  slope: Polynomial,
  origin: Time,
}

// Splits open time into segments, in order, for as long as a prompt there leads to a piece.
fn Curves.segments(
  self,
  curve: Curve?,
  start: Time,
  end: Time,
  deadlines: [Deadline],
) -> List<Segment> {
  spec whole = shape_of(curve, @shapes)
  spec is_possible = can_follow(whole, @gap, deadlines, start, end)
  claim are_joined(result, @shapes, start, end)
  claim end_of(result, result.size, start) >= end
    or tail_at(whole, end_of(result, result.size, start) + @gap) is :zero
  claim if is_possible {
    every segment in result { is_segment_of(whole, @gap, deadlines, segment, @shapes) }
  }

  var found = List<Segment>(), time = start, rest = curve, late = curve
  spec var rest_time: Int = start + @gap
  spec var late_time: Int = start + @gap
  while time < end {
    decreases end - time
    invariant start <= time
      and time == end_of(found, found.size, start)
      and are_joined(found, @shapes, start, end)
    invariant rest == curve
      or (rest_time <= time + @gap and shape_of(rest, @shapes) == tail_at(whole, rest_time))
    invariant if is_possible {
      late == curve
        or (shape_of(late, @shapes) == tail_at(whole, late_time) and every each in deadlines {
          each.end <= time or late_time <= time + max(each.wait + 1, @gap)
        })
    }

    proof tail_of_tail(whole, rest_time, time + @gap)
    spec rest_time = time + @gap
    piece = @piece_at(rest, time + @gap) else break
    until = min(end, @pieces[piece].end - @gap)
    proof if is_possible { tail_is_sound(whole, @gap, time + @gap) }
    segment = if deadlines.first_where(each => time < each.end) is some(deadline) {
      reach = max(deadline.wait + 1, @gap)
      proof tail_of_tail(whole, late_time, time + reach)
      proof tail_of_tail(whole, time + @gap, time + reach)
      spec late_time = time + reach
      late = @piece_at(late, time + reach)
      @segment_with_deadline(time, min(until, deadline.end), piece, reach, late)
    } else {
      @segment_with_all_ways(time, until, piece, none)
    }

    time = segment.end
    rest = piece
    found.push(segment)
  }

  found
}

// Returns a segment from which none of the ways in `rest` comes too late.
fn Curves.segment_with_all_ways(
  self,
  start: Time,
  end: Time,
  rest: Curve,
  reach: Reach?,
) -> Segment {
  spec after = shape_of(rest, @shapes)
  claim result.start == start and result.end == end and result.rest == rest
  claim ticks_of(result.reach) == ticks_of(reach)
  claim if is_covered_by(result, after, @gap) and is_late(:zero, result, after) {
    has_slope(result, after, @gap)
  } by {
    all_ways_make_slope(result, after, @gap)
  }

  piece = @pieces[rest]
  Segment { start, end, rest, reach, slope: piece.ways, origin: piece.origin - @gap }
}

// Returns a segment that ends by `until`, with the ways in `rest` less those in `late`. That's the
// piece for the time when it's too late, if there is one.
fn Curves.segment_with_deadline(
  self,
  start: Time,
  until: Time,
  rest: Curve,
  reach: Time,
  late: Curve?,
) -> Segment {
  spec after = shape_of(rest, @shapes)
  spec missed = shape_of(late, @shapes)
  proved require start < until, if missed is :piece(part) { start + reach < part.end }
  claim result.start == start and start < result.end <= until and result.rest == rest
  claim ticks_of(result.reach) == reach
  claim if is_covered_by(result, after, @gap) and is_late(missed, result, after) {
    has_slope(result, after, @gap)
  } by {
    if late is not none { difference_makes_slope(result, after, missed, @gap) }
  }

  kept_reach: Reach = proof_only(reach)
  minus = @pieces[late else return @segment_with_all_ways(start, until, rest, kept_reach)]
  plus = @pieces[rest]
  end = min(until, minus.end - reach)
  if is_cheaper_by_ticks(end - start, plus, minus) {
    // This segment has just the first tick, so its polynomial is one number.
    ways = plus.ways_at(start + @gap).sub(minus.ways_at(start + reach))
    slope = polynomials.constant(ways)
    return Segment { start, end: start + 1, rest, reach: kept_reach, slope, origin: start + 1 }
  }

  // Moving a polynomial's origin is most of the work, so one of the two stays where it is.
  (plus_origin, minus_origin) = (plus.origin - @gap, minus.origin - reach)
  origin = min(plus_origin, minus_origin)
  slope = polynomials.difference(plus.ways, plus_origin - origin, minus.ways, minus_origin - origin)
  Segment { start, end, rest, reach: kept_reach, slope, origin }
}

// Subtracting two polynomials takes a step for each pair of terms, and a tick takes a few steps for
// each term. The 4 was measured, and anything from 3 to 6 does about as well.
fn is_cheaper_by_ticks(ticks: Time, plus: Piece, minus: Piece) -> Bool {
  ticks == 1 or ticks <= max(polynomials.size(plus.ways), polynomials.size(minus.ways)) / 4
}
