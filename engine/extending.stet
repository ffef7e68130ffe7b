// Builds curves, from the end of a schedule back to its start.
//
// If the next prompt is at time t, the rest of the schedule starts from t + gap. So the curve with
// one more prompt to place is a running sum of the curve that's left after it:
//
//     ways(t) = ways(t + 1) + rest(t + gap)    if tick t is open
//     ways(t) = ways(t + 1)                    if it's closed
//
// If the prompt after one at t has to come before t + reach, the ways from then on are taken off:
//
//     ways(t) = ways(t + 1) + rest(t + gap) - rest(t + reach)

part of curves

// Returns the curve of a schedule that's complete, which can be finished in just one way. It covers
// each time that a prompt before `end` can lead to.
pub fn Curves.finished(edit self, end: Time) -> Curve {
  claim is_known(result, @shapes)
  claim if @gap >= 1 { is_finished(shape_of(result, @shapes), @gap, end) }

  @add(flat_piece(end, end + @gap, Integer.from_int(1), none))
}

// Extends a curve back to `start`, through time that takes no prompts.
pub fn Curves.extend_closed(edit self, curve: Curve?, start: Time) -> Curve? {
  spec base = shape_of(curve, old @shapes)
  claim is_known(curve, old @shapes) and is_known(result, @shapes)
  claim if shapes.is_sound(base, @gap) { is_padded(shape_of(result, @shapes), base, @gap, start) }

  first = try curve
  piece = @pieces[first]
  if start >= piece.start { return first }

  // Two flat pieces are joined, or their boundary would split every curve that's built on them.
  @add(
    if piece.rest is none {
      Piece { ..piece, start }
    } else {
      flat_piece(start, piece.start, piece.ways_at_start, first)
    }
  )
}

// Extends a curve that starts at `end` back to `start`, through open time. A prompt in that time
// leads on to `rest`, which has to start by `start` plus the gap. Only the ways that meet its
// deadline are counted.
pub fn Curves.extend_open(
  edit self,
  curve: Curve?,
  start: Time,
  end: Time,
  rest: Curve?,
  deadlines: [Deadline],
) -> Curve? {
  spec base = shape_of(curve, old @shapes)
  spec after = shape_of(rest, old @shapes)
  spec is_possible = is_known(curve, old @shapes)
    and is_known(rest, old @shapes)
    and can_extend(base, after, old @gap, deadlines, start, end)
  claim is_known(result, @shapes)
  claim if is_possible {
    is_extension(shape_of(result, @shapes), base, after, @gap, deadlines, start, end)
  }

  spec opening = Opening { base, rest: after, gap: @gap, deadlines, start, end }
  segments = @segments(rest, start, end, deadlines)
  proof if is_possible {
    base_counts_past_curve(opening, end_of(segments, segments.size, start))
  }

  var built = curve
  for _at, segment in reverse segments {
    invariant @gap == old @gap and (old @shapes).is_prefix_of(@shapes)
    invariant if is_possible {
      is_known(built, @shapes)
        and counts_from(opening, shape_of(built, @shapes), end_of(segments, _at, start))
    }

    built = @extend_by_segment(built, segment)
  }

  @extend_closed(built, start)
}

// Extends a curve back through a segment, and any closed time after it.
fn Curves.extend_by_segment(edit self, curve: Curve?, segment: Segment) -> Curve? {
  spec before = shape_of(curve, old @shapes)
  proved require is_known(segment.rest, @shapes)
  claim if is_known(curve, old @shapes) { is_known(result, @shapes) }
  claim every opening: Opening {
    if opening.gap == @gap and is_next(opening, before, segment, old @shapes) {
      counts_from(opening, shape_of(result, @shapes), segment.start)
    }
  } by {
    if opening.gap == @gap and is_next(opening, before, segment, old @shapes) {
      segment_extends(opening, before, shape_of(result, @shapes), segment, old @shapes)
    }
  }

  // Time in which no prompt can meet its deadline is as good as closed, and needs no piece of its
  // own. Under a tight limit that's nearly all of it.
  if segment.slope is none { return curve }

  next = @extend_closed(curve, segment.end)
  @extend_by_sum(next, segment)
}

// Puts a piece in front of a curve that starts where the segment ends.
fn Curves.extend_by_sum(edit self, next: Curve?, segment: Segment) -> Curve {
  proved require is_known(segment.rest, @shapes)
  claim is_known(result, @shapes)
  claim is_sum(
    shape_of(result, @shapes),
    shape_of(next, old @shapes),
    shape_of(segment.rest, old @shapes),
    segment,
  )

  Segment { start, end, rest, reach, slope, origin } = segment

  // The constant is whatever makes this piece meet the next one.
  constant = @total(next).sub(sum_up_to(slope, origin - end))
  ways_at_start = constant.add(sum_up_to(slope, origin - start))
  ways = Frozen.of(Sum { constant, slope })
  @add(Piece { start, end, origin, ways, rest, reach, next, ways_at_start })
}

fn flat_piece(start: Time, end: Time, ways: Integer, next: Curve?) -> Piece {
  flat = Frozen.of(Sum { constant: ways, slope: none })
  Piece { start, end, origin: end, ways: flat, rest: none, reach: none, next, ways_at_start: ways }
}
