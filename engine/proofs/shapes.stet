// Lemmas about the values of a curve.

part of shapes

spec fn piece_count(shape: Shape) -> Int {
  claim result >= 0

  match shape {
    :zero => 0
    :piece(part) => 1 + piece_count(part.rest) + piece_count(part.next)
  }
}
