// Says what a curve means. Nothing here runs.
//
// A *shape* is a curve as a proof sees it. It holds the pieces that it links to, so it stays the
// same as other pieces are added, and its times are plain Ints.

part specs/shapes, proofs/shapes

import ./polynomials { Polynomial, slope_of, terms }
import ./rules { Schedule }

pub spec type Shape = zero | piece(Part)

// The fields are those of a piece, apart from `left`, which is how many prompts it has to place.
pub spec data Part {
  left: Int,
  start: Int,
  end: Int,
  origin: Int,
  ways: Polynomial,
  rest: Shape,
  reach: Int?,
  next: Shape,
}
