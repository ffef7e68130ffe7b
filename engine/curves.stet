// Counts schedules without visiting each tick.
//
// A *curve* gives, for each time, the number of ways to finish a schedule if its next prompt can't
// be earlier than that time. So a curve never rises. It's stored as a linked list of *pieces*, each
// of which is one polynomial, and is above 0 throughout. The curve is 0 after its last piece.
// Curves share their tails.
//
// If the next prompt is at time u, the rest of the schedule starts from u + gap. So the curve with
// one more prompt to place is a running sum of the curve that's left after it:
//
//     ways(t) = ways(t + 1) + rest(t + gap)    if tick t is open
//     ways(t) = ways(t + 1)                    if it's closed
//
// If the prompt after one at t has to come before t + reach, the ways from then on are taken off:
//
//     ways(t) = ways(t + 1) + rest(t + gap) - rest(t + reach)
//
// That makes a new polynomial for each piece, with a term for each prompt that's left, and it cuts
// the pieces ever shorter. So a piece that would have far more terms than ticks is counted a tick
// at a time instead.

part specs/curves, proofs/curves

import big { Integer }
import ./polynomials { Polynomial, Sum, sum_up_to }
import ./rules { Schedule }
import ./shapes { Part, Shape }

// Wider than a tick, so that adding a gap to any tick can't overflow.
pub type Time = i128

// A curve is named by its first piece. Where a curve is optional, none is the curve that's
// always 0.
pub type Curve = index of Curves.pieces

pub type Curves {
  pub readonly gap: Time,
  pieces: List<Piece>,
  // What the curve that starts with each piece means.
  pub readonly shapes: ProofOnly<List<Shape>>,
}
  claim @shapes.size == @pieces.size
  claim every i, piece in @pieces {
    are_links_known(piece, @shapes)
      and @shapes[i] == shape_of_piece(piece, @shapes)
      and piece.ways_at_start.value() == shapes.total(@shapes[i])
  }
  claim every piece in @pieces { piece.rest is not none or piece.ways.slope is none }
  // Links only lead to older pieces, so following them comes to an end.
  claim every i, piece in @pieces {
    most_pieces(piece.rest) <= i and most_pieces(piece.next) <= i
  }
  // A curve never changes once it's built.
  claim every method { @gap == old @gap and (old @shapes).is_prefix_of(@shapes) }

pub type Piece {
  start: Time,
  end: Time,
  origin: Time,
  // A polynomial in `origin` less the time.
  ways: Frozen<Sum>,
  // The piece that a prompt here leads to, a gap later. A flat piece takes no prompts.
  rest: Curve?,
  has_deadline: Bool,
  // If there's a deadline, this is how much later it's too late for the next prompt.
  reach: ProofOnly<Time>,
  // The piece that starts where this one ends.
  next: Curve?,
  ways_at_start: Integer,
}

// A prompt before `end` has to be followed by another within `wait` ticks. A list of these has
// the shortest wait first. If none of them applies, the prompt can be the last.
pub data Deadline { end: Time, wait: Time }

// Open time in which one polynomial gives the ways to go on from a prompt.
data Segment {
  start: Time,
  end: Time,
  // The piece that a prompt here leads to, a gap later.
  rest: Curve,
  // How much later it's too late for the next prompt, and the piece for then, if there is one.
  reach: Time?,
  late: Curve?,
}

pub fn Curves.new(gap: Time) -> Curves { Curves { gap, pieces: [], shapes: proof_only([]) } }

// Returns the curve of a schedule that's complete, which can be finished in just one way. It covers
// each time that a prompt before `end` can lead to.
pub fn Curves.finished(edit self, end: Time) -> Curve {
  claim is_known(result, @shapes)
  claim if @gap >= 1 { is_finished(shape_of(result, @shapes), @gap, end) }

  @add(flat_piece(end, end + @gap, Integer.from_int(1), none))
}

// Returns the number of ways from the time at which a curve starts.
pub fn Curves.total(self, curve: Curve?) -> Integer {
  claim is_known(curve, @shapes) and result.value() == shapes.total(shape_of(curve, @shapes))

  if curve is some(first) { @pieces[first].ways_at_start } else { Integer.from_int(0) }
}

// Returns the number of ways whose first prompt is by a deadline, if there is one.
pub fn Curves.total_by(self, curve: Curve, deadline: Time?) -> Integer {
  spec shape = shape_of(curve, @shapes)
  claim result.value()
    == shapes.total(shape) - if deadline is some(last) { shapes.ways(shape, last + 1) } else { 0 }

  latest = deadline else return @total(curve)
  proof tail_has_ways(shape, latest + 1, latest + 1)
  late = @piece_at(curve, latest + 1) else return @total(curve)
  @total(curve).sub(@pieces[late].ways_at(latest + 1))
}

// Extends a curve back to `start`, through time that takes no prompts.
pub fn Curves.extend_closed(edit self, curve: Curve?, start: Time) -> Curve? {
  spec base = shape_of(curve, old @shapes)
  claim is_known(curve, old @shapes) and is_known(result, @shapes)
  claim if shapes.is_sound(base, @gap) { is_padded(shape_of(result, @shapes), base, @gap, start) }

  first = try curve
  piece = @pieces[first]
  if start >= piece.start { return first }

  // Two flat pieces are joined, or their boundary would split every curve that's built on them.
  @add(
    if piece.rest is none {
      Piece { ..piece, start }
    } else {
      flat_piece(start, piece.start, piece.ways_at_start, first)
    }
  )
}

// Extends a curve that starts at `end` back to `start`, through open time. A prompt in that time
// leads on to `rest`, which has to start by `start` plus the gap. Only the ways that meet its
// deadline are counted.
pub fn Curves.extend_open(
  edit self,
  curve: Curve?,
  start: Time,
  end: Time,
  rest: Curve?,
  deadlines: [Deadline],
) -> Curve? {
  spec base = shape_of(curve, old @shapes)
  spec after = shape_of(rest, old @shapes)
  spec is_possible = is_known(curve, old @shapes)
    and is_known(rest, old @shapes)
    and can_extend(base, after, old @gap, deadlines, start, end)
  claim is_known(result, @shapes)
  claim if is_possible {
    is_extension(shape_of(result, @shapes), base, after, @gap, deadlines, start, end)
  }

  var result = curve
  segments = @segments(rest, start, end, deadlines)
  spec var built = max(start, end)
  proof if is_possible {
    none_start_past_curve(
      after,
      @gap,
      deadlines,
      start,
      end_of(segments, segments.size, start),
      end,
    )
  }

  for _at, segment in reverse segments {
    invariant @gap == old @gap and (old @shapes).is_prefix_of(@shapes)
    invariant end_of(segments, _at, start) <= built <= max(start, end)
    invariant if is_possible {
      is_known(result, @shapes)
        and is_extension(shape_of(result, @shapes), base, after, @gap, deadlines, built, end)
        and none_start_in(after, @gap, deadlines, end_of(segments, _at, start), built)
    }

    (slope, origin) = @ways_to_go_on(segment)

    // Time in which no prompt can meet its deadline is as good as closed, and needs no piece of its
    // own. Under a tight limit that's nearly all of it.
    if slope is none {
      proof if is_possible {
        none_start_without_slope(after, @gap, deadlines, segment, old @shapes, origin)
      }

      continue
    }

    result = @extend_closed(result, segment.end)
    spec padded = shape_of(result, @shapes)

    spec summed = slope
    result = @extend_by_sum(result, segment, slope, origin)
    proof if is_possible {
      sum_extends(
        shape_of(result, @shapes),
        padded,
        base,
        after,
        @gap,
        deadlines,
        segment,
        old @shapes,
        summed,
        origin,
        end,
      )
    }

    spec built = segment.start
  }

  result = @extend_closed(result, start)

  result
}

// Returns the schedule of `count` prompts that has `later` others after it in dictionary order.
pub fn Curves.schedule(self, curve: Curve, count: Int, take later: Integer) -> List<Int> {
  spec whole = shape_of(curve, @shapes)
  spec wanted = (old later).value()
  spec is_possible = shapes.is_sound(whole, @gap)
    and whole is :piece(first)
    and first.left == count
    and 0 <= wanted < shapes.total(whole)
  claim if is_possible {
    shapes.holds(whole, @gap, result) and shapes.later_than(whole, result) == wanted
  }

  var times = List<Int>(), at = curve, skip = later
  spec var from = part_of(curve, @shapes).start
  for _placed in 0..count {
    invariant if is_possible {
      is_search(whole, @gap, count, wanted, times, skip.value(), shape_of(at, @shapes), from)
    }

    invariant times.size == _placed

    // The next prompt is at the last time that has more ways than there are to skip.
    while @pieces[at].next is some(next) and @pieces[next].ways_at_start.compare(skip) > 0 {
      decreases Int(at)
      invariant if is_possible {
        is_search(whole, @gap, count, wanted, times, skip.value(), shape_of(at, @shapes), from)
      }

      spec passed = part_of(at, @shapes)
      proof if is_possible {
        shapes.leads_to_next(whole, @gap, wanted, times, skip.value(), passed, from)
      }

      spec from = passed.end
      at = next
    }

    piece = @pieces[at]
    spec part = part_of(at, @shapes)
    spec shape = shape_of(at, @shapes)
    proof if is_possible { shapes.ways_never_rise(shape, @gap, part.start, from) }
    var low = piece.start, high = piece.end, ways_at_high = @total(piece.next)
    while high - low > 1 {
      invariant if is_possible {
        part.start <= low < high <= part.end
          and ways_at_high.value() == shapes.ways(shape, high)
          and ways_at_high.value() <= skip.value() < shapes.ways(shape, low)
      }

      middle = low + (high - low) / 2
      ways = piece.ways_at(middle)
      if ways.compare(skip) > 0 { low = middle } else { (high, ways_at_high) = (middle, ways) }
    }

    proof if is_possible {
      search_finds_prompt(whole, @gap, count, wanted, times, skip.value(), part, from, low)
    }

    spec from = low + @gap
    times.push(Int(low))
    at = piece.rest else panic("a curve only falls where a prompt can go")

    // The ways to go on are the first of those in `rest`. Any others miss the deadline.
    skip = if piece.has_deadline {
      skip.sub(piece.ways_at(low)).add(@pieces[at].ways_at(low + @gap))
    } else {
      skip.sub(ways_at_high)
    }
  }

  proof if is_possible {
    shapes.leads_on(
      whole,
      @gap,
      wanted,
      times,
      skip.value(),
      shape_of(at, @shapes),
      from,
      Schedule { times: [] },
    )
  }

  times
}

// Returns the ways to go on from a prompt in a segment, as a polynomial and its origin.
fn Curves.ways_to_go_on(self, segment: Segment) -> (Polynomial, Time) {
  spec after = shape_of(segment.rest, @shapes)
  spec is_possible = is_covered_by(segment, after, shape_of(segment.late, @shapes), @gap)
  claim if is_possible {
    segment.end <= result.1
      and shapes.is_slope(
        result.0,
        result.1,
        after,
        @gap,
        reach_of(segment),
        segment.start,
        segment.end,
      )
  } by {
    makes_slope(segment, after, shape_of(segment.late, @shapes), @gap, result.0, result.1)
  }

  rest = @pieces[segment.rest]
  origin = rest.origin - @gap
  (some(reach), some(id)) = (segment.reach, segment.late) else return (rest.ways, origin)

  late = @pieces[id]
  if segment.end == segment.start + 1 {
    ways = rest.ways_at(segment.start + @gap).sub(late.ways_at(segment.start + reach))
    return (polynomials.constant(ways), segment.end)
  }

  // Moving a polynomial's origin is most of the work, so one of the two stays where it is.
  common = min(origin, late.origin - reach)
  slope =
    polynomials.difference(rest.ways, origin - common, late.ways, late.origin - reach - common)
  (slope, common)
}

fn Curves.extend_by_sum(
  edit self,
  next: Curve?,
  segment: Segment,
  take slope: Polynomial,
  origin: Time,
) -> Curve {
  proved require is_known(segment.rest, @shapes)
  claim is_known(result, @shapes)
  claim is_sum(
    shape_of(result, @shapes),
    shape_of(next, old @shapes),
    shape_of(segment.rest, old @shapes),
    segment,
    old slope,
    origin,
  )

  Segment { start, end, rest, reach, .. } = segment

  // The constant is whatever makes this piece meet the next one.
  constant = @total(next).sub(sum_up_to(slope, origin - end))
  ways_at_start = constant.add(sum_up_to(slope, origin - start))
  ways = Frozen.of(Sum { constant, slope })
  has_deadline = reach is not none
  @add(Piece {
    start,
    end,
    origin,
    ways,
    rest,
    has_deadline,
    reach: proof_only(reach else 0),
    next,
    ways_at_start,
  })
}

fn Piece.ways_at(self, time: Time) -> Integer {
  @ways.constant.add(sum_up_to(@ways.slope, @origin - time))
}

// Splits open time into segments, in order, for as long as a prompt there leads to a piece.
fn Curves.segments(
  self,
  curve: Curve?,
  start: Time,
  end: Time,
  deadlines: [Deadline],
) -> List<Segment> {
  spec whole = shape_of(curve, @shapes)
  spec is_possible = can_follow(whole, @gap, deadlines, start, end)
  claim are_joined(result, @shapes, start, end)
  claim end_of(result, result.size, start) >= end
    or tail_at(whole, end_of(result, result.size, start) + @gap) is :zero
  claim if is_possible {
    every segment in result { is_segment_of(whole, @gap, deadlines, segment, @shapes) }
  }

  var found = List<Segment>(), time = start, rest = curve, late = curve
  spec var rest_time: Int = start + @gap
  spec var late_time: Int = start + @gap
  while time < end {
    decreases end - time
    invariant start <= time
      and time == end_of(found, found.size, start)
      and are_joined(found, @shapes, start, end)
    invariant rest == curve
      or (rest_time <= time + @gap and shape_of(rest, @shapes) == tail_at(whole, rest_time))
    invariant if is_possible {
      late == curve
        or (shape_of(late, @shapes) == tail_at(whole, late_time) and every each in deadlines {
          each.end <= time or late_time <= time + max(each.wait + 1, @gap)
        })
    }

    proof tail_of_tail(whole, rest_time, time + @gap)
    spec rest_time = time + @gap
    piece = @piece_at(rest, time + @gap) else break
    var segment = Segment {
      start: time,
      end: min(end, @pieces[piece].end - @gap),
      rest: piece,
      reach: none,
      late: none,
    }

    if deadlines.first_where(each => time < each.end) is some(deadline) {
      reach = max(deadline.wait + 1, @gap)
      proof tail_of_tail(whole, late_time, time + reach)
      spec late_time = time + reach
      late = @piece_at(late, time + reach)
      segment = Segment { ..segment, end: min(segment.end, deadline.end), reach, late }
      if late is some(id) {
        segment.end = min(segment.end, @pieces[id].end - reach)
        if is_cheaper_by_ticks(segment, @pieces[piece], @pieces[id]) { segment.end = time + 1 }
      }
    }

    prove if is_possible { is_segment_of(whole, @gap, deadlines, segment, @shapes) } by {
      tail_is_sound(whole, @gap, time + @gap)
      tail_of_tail(whole, time + @gap, time + (segment.reach else @gap))
    }

    found.push(segment)
    time = segment.end
    rest = piece
  }

  found
}

// Subtracting two polynomials takes a step for each pair of terms, and a tick takes a few steps for
// each term. The 4 was measured, and anything from 3 to 6 does about as well.
fn is_cheaper_by_ticks(segment: Segment, rest: Piece, late: Piece) -> Bool {
  terms = max(polynomials.size(rest.ways), polynomials.size(late.ways))
  segment.end - segment.start <= terms / 4
}

// Follows a curve to its first piece that ends after a time.
fn Curves.piece_at(self, curve: Curve?, time: Time) -> Curve? {
  claim is_known(result, @shapes)
  claim shape_of(result, @shapes) == tail_at(shape_of(curve, @shapes), time)
  claim if result is some(id) { @pieces[id].end > time }

  var at = curve
  while at is some(id) and @pieces[id].end <= time {
    decreases most_pieces(at)
    invariant tail_at(shape_of(at, @shapes), time) == tail_at(shape_of(curve, @shapes), time)

    at = @pieces[id].next
  }

  at
}

fn Curves.add(edit self, take piece: Piece) -> Curve {
  proved require are_links_known(piece, @shapes), piece.rest is not none or piece.ways.slope is none
  proved require piece.ways_at_start.value() == shapes.total(shape_of_piece(piece, @shapes))
  claim Int(result) == old @shapes.size
    and @shapes == old @shapes + [shape_of_piece(piece, old @shapes)]

  @shapes = proof_only(@shapes + [shape_of_piece(piece, @shapes)])
  @pieces.push(piece)
  Curve.at(@pieces, @pieces.size - 1)
}

fn flat_piece(start: Time, end: Time, ways: Integer, next: Curve?) -> Piece {
  flat = Frozen.of(Sum { constant: ways, slope: none })
  Piece {
    start,
    end,
    origin: end,
    ways: flat,
    rest: none,
    has_deadline: false,
    reach: proof_only(0),
    next,
    ways_at_start: ways,
  }
}
