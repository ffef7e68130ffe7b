// Says what a polynomial's value is, and what it means for one to be a difference.

part of polynomials

// x(x + 1)(x + 2).../degree!, with `degree` factors.
pub spec fn basis(degree: Int, x: Int) -> Int {
  claim if degree > 0 and x == 0 { result == 0 }

  if degree <= 0 { 1 } else { (basis(degree - 1, x) * (x + degree - 1)).floor_div(degree) }
}

// The polynomial's value at x, once it has been summed `degree` times.
pub spec fn terms(polynomial: Polynomial, degree: Int, x: Int) -> Int {
  claim if degree > 0 and x == 0 { result == 0 }

  if polynomial is some(sum) {
    basis(degree, x) * sum.constant.value() + terms(sum.slope, degree + 1, x)
  } else {
    0
  }
}

// The basis again, by Pascal's rule, which has no division.
spec fn pascal(degree: Int, x: Int) -> Int {
  decreases degree + x

  if degree <= 0 { 1 } else if x <= 0 { 0 } else { pascal(degree, x - 1) + pascal(degree - 1, x) }
}

spec fn term_count(polynomial: Polynomial) -> Int {
  claim result >= 0

  if polynomial is some(sum) { 1 + term_count(sum.slope) } else { 0 }
}

// These are the basis at x, for each of the polynomial's terms that isn't 0 there.
spec fn are_factors(factors: [Integer], polynomial: Polynomial, x: Int) -> Bool {
  factors.size >= (if x == 0 { 1 } else { term_count(polynomial) })
    and every i, factor in factors { factor.value() == basis(i, x) }
}

spec fn values_of(numbers: [Integer]) -> List<Int> { numbers.map(number => number.value()) }

spec fn has_coefficients(polynomial: Polynomial, coefficients: [Int]) -> Bool {
  decreases coefficients.size

  if coefficients.size == 0 { return polynomial is none }
  terms(polynomial, 0, 0) == coefficients[0]
    and has_coefficients(slope_of(polynomial), coefficients[1..])
}

spec fn differences(a: Polynomial, a_from: Int, b: Polynomial, b_from: Int) -> List<Int> {
  decreases term_count(a) + term_count(b)

  if a is none and b is none { return [] }
  [terms(a, 0, a_from) - terms(b, 0, b_from)]
    + differences(slope_of(a), a_from, slope_of(b), b_from)
}

pub spec fn is_difference(
  found: Polynomial,
  a: Polynomial,
  a_from: Int,
  b: Polynomial,
  b_from: Int,
) -> Bool {
  has_coefficients(found, differences(a, a_from, b, b_from))
}
