// Lemmas about the polynomials of a curve.

part of shapes

// The basis again, by Pascal's rule, which has no division.
spec fn pascal(degree: Int, x: Int) -> Int {
  decreases degree + x

  if degree <= 0 { 1 } else if x <= 0 { 0 } else { pascal(degree, x - 1) + pascal(degree - 1, x) }
}

proof fn pascal_has_factor(degree: Int, x: Int) {
  require degree >= 1, x >= 0
  decreases degree + x
  claim pascal(degree, x) * degree == pascal(degree - 1, x) * (x + degree - 1)

  if x > 0 {
    pascal_has_factor(degree, x - 1)
    if degree > 1 { pascal_has_factor(degree - 1, x) }
  }
}

proof fn basis_is_pascal(degree: Int, x: Int) {
  require degree >= 0, x >= 0
  claim basis(degree, x) == pascal(degree, x)

  if degree > 0 {
    basis_is_pascal(degree - 1, x)
    pascal_has_factor(degree, x)
  }
}

proof fn terms_add_up(shape: Shape, degree: Int, x: Int) {
  require degree >= 1, x >= 1
  claim terms(shape, degree, x) == terms(shape, degree, x - 1) + terms(shape, degree - 1, x)

  if shape is :piece(part) {
    basis_is_pascal(degree, x)
    terms_add_up(part.rest, degree + 1, x)
  }
}

spec fn piece_count(shape: Shape) -> Int {
  claim result >= 0

  match shape {
    :zero => 0
    :piece(part) => 1 + piece_count(part.rest) + piece_count(part.next)
  }
}

proof fn ways_are_natural(shape: Shape, gap: Int, time: Int) {
  require is_sound(shape, gap), if shape is :piece(part) { part.start <= time }
  decreases (piece_count(shape), if shape is :piece(part) { max(part.end - time, 0) } else { 0 })
  claim ways(shape, time) >= 0

  if shape is :piece(part) and part.left > 0 {
    if time >= part.end {
      ways_are_natural(part.next, gap, time)
    } else {
      ways_add_up(part, gap, time)
      ways_are_natural(part.rest, gap, time + gap)
      ways_are_natural(shape, gap, time + 1)
    }
  }
}
