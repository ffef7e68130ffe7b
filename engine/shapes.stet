// Says what a curve means. Nothing here runs.
//
// A *shape* is a curve as a proof sees it. It holds the pieces that it links to, so it stays the
// same as other pieces are added, and its numbers are plain Ints.

part proofs/shapes

pub spec type Shape = zero | piece(Part)

// The fields are those of a piece, apart from `left`, which is how many prompts it has to place.
pub spec data Part {
  left: Int,
  start: Int,
  end: Int,
  origin: Int,
  constant: Int,
  rest: Shape,
  next: Shape,
}

// x(x + 1)(x + 2).../degree!, with `degree` factors.
pub spec fn basis(degree: Int, x: Int) -> Int {
  claim if degree > 0 and x == 0 { result == 0 }

  if degree <= 0 { 1 } else { (basis(degree - 1, x) * (x + degree - 1)).floor_div(degree) }
}

// The terms of a polynomial from this degree up, given the piece that has that one's coefficient.
pub spec fn terms(shape: Shape, degree: Int, x: Int) -> Int {
  claim if degree > 0 and x == 0 { result == 0 }

  match shape {
    :zero => 0
    :piece(part) => basis(degree, x) * part.constant + terms(part.rest, degree + 1, x)
  }
}

// The curve's value at a time.
pub spec fn ways(shape: Shape, time: Int) -> Int {
  match shape {
    :zero => 0
    :piece(part) => if time < part.end { polynomial(part, time) } else { ways(part.next, time) }
  }
}

pub spec fn polynomial(part: Part, time: Int) -> Int {
  part.constant + terms(part.rest, 1, part.origin - time)
}

// The curve's value at its start.
pub spec fn total(shape: Shape) -> Int {
  if shape is :piece(part) { polynomial(part, part.start) } else { 0 }
}

// The pieces fit together. Each one meets the next, and sums a piece that covers it a gap later.
pub spec fn is_sound(shape: Shape, gap: Int) -> Bool {
  match shape {
    :zero => true
    :piece(part) => fits_links(part, gap) and is_sound(part.rest, gap) and is_sound(part.next, gap)
  }
}

pub spec fn fits_links(part: Part, gap: Int) -> Bool {
  gap >= 1
    and part.start < part.end <= part.origin
    and (if part.next is :piece(next) { next.start == part.end and next.left == part.left })
    and (if part.rest is :piece(rest) {
      rest.left == part.left - 1
        and rest.origin == part.origin + gap
        and rest.start <= part.start + gap
        and rest.end >= part.end + gap
    })
    and if part.left == 0 {
      part.constant == 1 and part.rest is :zero and part.next is :zero
    } else {
      part.left > 0 and polynomial(part, part.end) == total(part.next)
    }
}

// The ways from an open tick are those that pass it by, and those that put a prompt there.
pub proof fn ways_add_up(part: Part, gap: Int, time: Int) {
  require is_sound(:piece(part), gap), part.left > 0, part.start <= time < part.end
  claim ways(:piece(part), time) == ways(:piece(part), time + 1) + ways(part.rest, time + gap)

  terms_add_up(part.rest, 1, part.origin - time)
  prove ways(:piece(part), time + 1) == polynomial(part, time + 1)
  prove ways(part.rest, time + gap) == terms(part.rest, 0, part.origin - time)
}

pub proof fn ways_never_rise(shape: Shape, gap: Int, time: Int, later: Int) {
  require is_sound(shape, gap), time <= later, if shape is :piece(part) { part.start <= time }
  decreases (piece_count(shape), later - time)
  claim ways(shape, time) >= ways(shape, later) >= 0

  ways_are_natural(shape, gap, later)
  if shape is :piece(part) and time < later and part.left > 0 {
    if time >= part.end {
      ways_never_rise(part.next, gap, time, later)
    } else {
      ways_add_up(part, gap, time)
      ways_are_natural(part.rest, gap, time + gap)
      ways_never_rise(shape, gap, time + 1, later)
    }
  }
}
