// Lemmas about the sums and differences of polynomials.

part of polynomials

proof fn pascal_has_factor(degree: Int, x: Int) {
  require degree >= 1, x >= 0
  decreases degree + x
  claim pascal(degree, x) * degree == pascal(degree - 1, x) * (x + degree - 1)

  if x > 0 {
    pascal_has_factor(degree, x - 1)
    if degree > 1 { pascal_has_factor(degree - 1, x) }
  }
}

proof fn basis_is_pascal(degree: Int, x: Int) {
  require degree >= 0, x >= 0
  claim basis(degree, x) == pascal(degree, x)

  if degree > 0 {
    basis_is_pascal(degree - 1, x)
    pascal_has_factor(degree, x)
  }
}

proof fn quotient_is_basis(degree: Int, x: Int, quotient: Int, remainder: Int) {
  require 0 <= remainder <= degree
  require quotient * (degree + 1) + remainder == basis(degree, x) * (x + degree)
  claim quotient == basis(degree + 1, x)
}

proof fn terms_add_up(polynomial: Polynomial, degree: Int, x: Int) {
  require degree >= 1, x >= 1
  claim terms(polynomial, degree, x)
    == terms(polynomial, degree, x - 1) + terms(polynomial, degree - 1, x)

  if polynomial is some(sum) {
    basis_is_pascal(degree, x)
    terms_add_up(sum.slope, degree + 1, x)
  }
}

// Two polynomials agree from 0 on, if they and all their slopes agree there.
pub proof fn difference_has_value(
  found: Polynomial,
  a: Polynomial,
  a_from: Int,
  b: Polynomial,
  b_from: Int,
  x: Int,
) {
  require is_difference(found, a, a_from, b, b_from), a_from >= 0, b_from >= 0, x >= 0
  decreases term_count(a) + term_count(b) + x
  claim terms(found, 0, x) == terms(a, 0, a_from + x) - terms(b, 0, b_from + x)

  if x > 0 and (a is not none or b is not none) {
    difference_has_value(found, a, a_from, b, b_from, x - 1)
    difference_has_value(slope_of(found), slope_of(a), a_from, slope_of(b), b_from, x)
    rises_by_slope(found, x)
  }
}

pub proof fn rises_by_slope(polynomial: Polynomial, x: Int) {
  require x >= 1
  claim terms(polynomial, 0, x) == terms(polynomial, 0, x - 1) + terms(slope_of(polynomial), 0, x)

  terms_add_up(slope_of(polynomial), 1, x)
}
