// Curves, which hold the numbers of schedules. extending.stet builds them, with the help of
// segments.stet, and search.stet finds a schedule in one.
//
// A *curve* gives, for each time, the number of ways to finish a schedule if its next prompt can't
// be earlier than that time. So a curve never rises. It's stored as a linked list of *pieces*, each
// of which is one polynomial, and is above 0 throughout. The curve is 0 after its last piece.
// Curves share their tails.

part extending, segments, search
part specs/curves, specs/extending, specs/segments, specs/search
part proofs/curves, proofs/extending, proofs/segments, proofs/search

import big { Integer }
import ./polynomials { Polynomial, Sum, sum_up_to }
import ./rules { Schedule }
import ./shapes { Part, Shape }

// Wider than a tick, so that adding a gap to any tick can't overflow.
pub type Time = i128

// A curve is named by its first piece. Where a curve is optional, none is the curve that's
// always 0.
pub type Curve = index of Curves.pieces

pub type Curves {
  pub readonly gap: Time,
  pieces: List<Piece>,
  // What the curve that starts with each piece means.
  pub readonly shapes: ProofOnly<List<Shape>>,
}
  claim @shapes.size == @pieces.size
  claim every i, piece in @pieces {
    are_links_known(piece, @shapes)
      and @shapes[i] == shape_of_piece(piece, @shapes)
      and piece.ways_at_start.value() == shapes.total(@shapes[i])
  }
  claim every piece in @pieces { piece.rest is not none or piece.ways.slope is none }
  // Links only lead to older pieces, so following them comes to an end.
  claim every i, piece in @pieces {
    most_pieces(piece.rest) <= i and most_pieces(piece.next) <= i
  }
  // A curve never changes once it's built.
  claim every method { @gap == old @gap and (old @shapes).is_prefix_of(@shapes) }

// How long after a prompt it's too late for the next one, if it has a deadline. Once the late ways
// are taken off, the code only needs to know that there is one. So the number takes no room, which
// matters since a plan can have millions of pieces.
type Reach = ProofOnly<Time>

pub type Piece {
  start: Time,
  end: Time,
  origin: Time,
  // A polynomial in `origin` less the time.
  ways: Frozen<Sum>,
  // The piece that a prompt here leads to, a gap later. A flat piece takes no prompts.
  rest: Curve?,
  reach: Reach?,
  // The piece that starts where this one ends.
  next: Curve?,
  ways_at_start: Integer,
}

pub fn Curves.new(gap: Time) -> Curves { Curves { gap, pieces: [], shapes: proof_only([]) } }

// Returns the number of ways from the time at which a curve starts.
pub fn Curves.total(self, curve: Curve?) -> Integer {
  claim is_known(curve, @shapes) and result.value() == shapes.total(shape_of(curve, @shapes))

  if curve is some(first) { @pieces[first].ways_at_start } else { Integer.from_int(0) }
}

// Returns the number of ways whose first prompt is by a deadline, if there is one.
pub fn Curves.total_by(self, curve: Curve, deadline: Time?) -> Integer {
  spec shape = shape_of(curve, @shapes)
  claim result.value()
    == shapes.total(shape) - if deadline is some(last) { shapes.ways(shape, last + 1) } else { 0 }

  latest = deadline else return @total(curve)
  proof tail_has_ways(shape, latest + 1, latest + 1)
  late = @piece_at(curve, latest + 1) else return @total(curve)
  @total(curve).sub(@pieces[late].ways_at(latest + 1))
}

fn Piece.ways_at(self, time: Time) -> Integer {
  @ways.constant.add(sum_up_to(@ways.slope, @origin - time))
}

// Follows a curve to its first piece that ends after a time.
fn Curves.piece_at(self, curve: Curve?, time: Time) -> Curve? {
  claim is_known(result, @shapes)
  claim shape_of(result, @shapes) == tail_at(shape_of(curve, @shapes), time)
  claim if result is some(id) { @pieces[id].end > time }

  var at = curve
  while at is some(id) and @pieces[id].end <= time {
    decreases most_pieces(at)
    invariant tail_at(shape_of(at, @shapes), time) == tail_at(shape_of(curve, @shapes), time)

    at = @pieces[id].next
  }

  at
}

fn Curves.add(edit self, take piece: Piece) -> Curve {
  proved require are_links_known(piece, @shapes), piece.rest is not none or piece.ways.slope is none
  proved require piece.ways_at_start.value() == shapes.total(shape_of_piece(piece, @shapes))
  claim Int(result) == old @shapes.size
    and @shapes == old @shapes + [shape_of_piece(piece, old @shapes)]

  @shapes = proof_only(@shapes + [shape_of_piece(piece, @shapes)])
  @pieces.push(piece)
  Curve.at(@pieces, @pieces.size - 1)
}
