// Says what shape a curve has.

part of curves

// `known` has the shape of each piece that has been added so far.
pub spec fn is_known(curve: Curve?, known: [Shape]) -> Bool {
  if curve is some(id) { Int(id) < known.size }
}

pub spec fn shape_of(curve: Curve?, known: [Shape]) -> Shape {
  if curve is some(id) and Int(id) < known.size { known[Int(id)] } else { :zero }
}

spec fn are_links_known(piece: Piece, known: [Shape]) -> Bool {
  is_known(piece.rest, known) and is_known(piece.next, known)
}

// The most pieces that a chain of links can have, if it starts with this one.
spec fn most_pieces(curve: Curve?) -> Int {
  if curve is some(id) { Int(id) + 1 } else { 0 }
}

spec fn ticks_of(reach: Reach?) -> Int? {
  if reach is some(ticks) { some(ticks) } else { none }
}

spec fn shape_of_piece(piece: Piece, known: [Shape]) -> Shape {
  rest = shape_of(piece.rest, known)
  next = shape_of(piece.next, known)
  :piece(Part {
    left: if rest is :piece(part) {
      part.left + 1
    } else if next is :piece(part) {
      part.left
    } else {
      0
    },
    start: piece.start,
    end: piece.end,
    origin: piece.origin,
    ways: piece.ways,
    rest,
    reach: ticks_of(piece.reach),
    next,
  })
}

// What's left of a curve from the piece that has this time.
spec fn tail_at(shape: Shape, time: Int) -> Shape {
  match shape {
    :zero => :zero
    :piece(part) => if time < part.end { shape } else { tail_at(part.next, time) }
  }
}
