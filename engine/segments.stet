// Splits open time into segments, and finds the ways to go on from a prompt in each.
//
// A deadline makes a new polynomial for each segment, with a term for each prompt that's left, and
// it cuts the segments ever shorter. So one that would have far more terms than ticks is counted a
// tick at a time instead.

part of curves

// A prompt before `end` has to be followed by another within `wait` ticks. A list of these has
// the shortest wait first. If none of them applies, the prompt can be the last.
pub data Deadline { end: Time, wait: Time }

// Open time in which one polynomial gives the ways to go on from a prompt.
data Segment {
  start: Time,
  end: Time,
  // The piece that a prompt here leads to, a gap later.
  rest: Curve,
  // How much later it's too late for the next prompt, and the piece for then, if there is one.
  reach: Time?,
  late: Curve?,
}

// Splits open time into segments, in order, for as long as a prompt there leads to a piece.
fn Curves.segments(
  self,
  curve: Curve?,
  start: Time,
  end: Time,
  deadlines: [Deadline],
) -> List<Segment> {
  spec whole = shape_of(curve, @shapes)
  spec is_possible = can_follow(whole, @gap, deadlines, start, end)
  claim are_joined(result, @shapes, start, end)
  claim end_of(result, result.size, start) >= end
    or tail_at(whole, end_of(result, result.size, start) + @gap) is :zero
  claim if is_possible {
    every segment in result { is_segment_of(whole, @gap, deadlines, segment, @shapes) }
  }

  var found = List<Segment>(), time = start, rest = curve, late = curve
  spec var rest_time: Int = start + @gap
  spec var late_time: Int = start + @gap
  while time < end {
    decreases end - time
    invariant start <= time
      and time == end_of(found, found.size, start)
      and are_joined(found, @shapes, start, end)
    invariant rest == curve
      or (rest_time <= time + @gap and shape_of(rest, @shapes) == tail_at(whole, rest_time))
    invariant if is_possible {
      late == curve
        or (shape_of(late, @shapes) == tail_at(whole, late_time) and every each in deadlines {
          each.end <= time or late_time <= time + max(each.wait + 1, @gap)
        })
    }

    proof tail_of_tail(whole, rest_time, time + @gap)
    spec rest_time = time + @gap
    piece = @piece_at(rest, time + @gap) else break
    var segment = Segment {
      start: time,
      end: min(end, @pieces[piece].end - @gap),
      rest: piece,
      reach: none,
      late: none,
    }

    if deadlines.first_where(each => time < each.end) is some(deadline) {
      reach = max(deadline.wait + 1, @gap)
      proof tail_of_tail(whole, late_time, time + reach)
      spec late_time = time + reach
      late = @piece_at(late, time + reach)
      segment = Segment { ..segment, end: min(segment.end, deadline.end), reach, late }
      if late is some(id) {
        segment.end = min(segment.end, @pieces[id].end - reach)
        if is_cheaper_by_ticks(segment, @pieces[piece], @pieces[id]) { segment.end = time + 1 }
      }
    }

    prove if is_possible { is_segment_of(whole, @gap, deadlines, segment, @shapes) } by {
      tail_is_sound(whole, @gap, time + @gap)
      tail_of_tail(whole, time + @gap, time + (segment.reach else @gap))
    }

    found.push(segment)
    time = segment.end
    rest = piece
  }

  found
}

// Returns the ways to go on from a prompt in a segment, as a polynomial and its origin.
fn Curves.ways_to_go_on(self, segment: Segment) -> (Polynomial, Time) {
  spec after = shape_of(segment.rest, @shapes)
  spec is_possible = is_covered_by(segment, after, shape_of(segment.late, @shapes), @gap)
  claim if is_possible {
    segment.end <= result.1
      and shapes.is_slope(
        result.0,
        result.1,
        after,
        @gap,
        reach_of(segment),
        segment.start,
        segment.end,
      )
  } by {
    makes_slope(segment, after, shape_of(segment.late, @shapes), @gap, result.0, result.1)
  }

  rest = @pieces[segment.rest]
  origin = rest.origin - @gap
  (some(reach), some(id)) = (segment.reach, segment.late) else return (rest.ways, origin)

  late = @pieces[id]
  if segment.end == segment.start + 1 {
    ways = rest.ways_at(segment.start + @gap).sub(late.ways_at(segment.start + reach))
    return (polynomials.constant(ways), segment.end)
  }

  // Moving a polynomial's origin is most of the work, so one of the two stays where it is.
  common = min(origin, late.origin - reach)
  slope =
    polynomials.difference(rest.ways, origin - common, late.ways, late.origin - reach - common)
  (slope, common)
}

// Subtracting two polynomials takes a step for each pair of terms, and a tick takes a few steps for
// each term. The 4 was measured, and anything from 3 to 6 does about as well.
fn is_cheaper_by_ticks(segment: Segment, rest: Piece, late: Piece) -> Bool {
  terms = max(polynomials.size(rest.ways), polynomials.size(late.ways))
  segment.end - segment.start <= terms / 4
}
