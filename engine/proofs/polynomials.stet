// Lemmas which show that each term is the running sum of the one before.

part of polynomials

// The basis again, by Pascal's rule, which has no division.
spec fn pascal(degree: Int, x: Int) -> Int {
  decreases degree + x

  if degree <= 0 { 1 } else if x <= 0 { 0 } else { pascal(degree, x - 1) + pascal(degree - 1, x) }
}

proof fn pascal_has_factor(degree: Int, x: Int) {
  require degree >= 1, x >= 0
  decreases degree + x
  claim pascal(degree, x) * degree == pascal(degree - 1, x) * (x + degree - 1)

  if x > 0 {
    pascal_has_factor(degree, x - 1)
    if degree > 1 { pascal_has_factor(degree - 1, x) }
  }
}

proof fn basis_is_pascal(degree: Int, x: Int) {
  require degree >= 0, x >= 0
  claim basis(degree, x) == pascal(degree, x)

  if degree > 0 {
    basis_is_pascal(degree - 1, x)
    pascal_has_factor(degree, x)
  }
}

pub proof fn terms_add_up(polynomial: Polynomial, degree: Int, x: Int) {
  require degree >= 1, x >= 1
  claim terms(polynomial, degree, x)
    == terms(polynomial, degree, x - 1) + terms(polynomial, degree - 1, x)

  if polynomial is some(sum) {
    basis_is_pascal(degree, x)
    terms_add_up(sum.slope, degree + 1, x)
  }
}

spec fn term_count(polynomial: Polynomial) -> Int {
  claim result >= 0

  if polynomial is some(sum) { 1 + term_count(sum.slope) } else { 0 }
}
