// Polynomials in a basis that makes a running sum trivial:
//
//     c0 + c1 * x + c2 * x(x + 1)/2! + c3 * x(x + 1)(x + 2)/3! + ...
//
// The running sum of each of those terms is the next term, so summing a polynomial just moves its
// coefficients along and adds a new c0. A polynomial therefore stores only its c0, and shares the
// rest with the one that it sums.

part specs/polynomials, proofs/polynomials

import big { Integer }

// None is the polynomial that's always 0.
pub type Polynomial = Frozen<Sum>?

// Its value at x is the constant, plus the slope's values from 1 to x.
pub data Sum { constant: Integer, slope: Polynomial }

// Returns the polynomial that has this value everywhere.
pub fn constant(take value: Integer) -> Polynomial {
  if value.is_zero() { none } else { Frozen.of(Sum { constant: value, slope: none }) }
}

// Returns how many terms a polynomial has.
pub fn size(polynomial: Polynomial) -> Int {
  var count = 0
  var at: read Polynomial = polynomial
  while at is some(term) {
    decreases term_count(at)

    count += 1
    at = term.slope
  }

  count
}

// Adds up a polynomial's values from 1 to x.
pub fn sum_up_to(polynomial: Polynomial, x: i128) -> Integer {
  claim result.value() == terms(polynomial, 1, x)

  first = polynomial else return Integer.from_int(0)
  if x == 0 { return Integer.from_int(0) }

  var factor = Integer.from_i128(x), sum = factor.mul(first.constant), degree = 1
  var at: read Polynomial = first.slope
  while at is some(term) {
    decreases term_count(at)
    invariant degree >= 0 and factor.value() == basis(degree, x)
    invariant sum.value() + terms(at, degree + 1, x) == terms(polynomial, 1, x)

    factor = next_factor(factor, degree, x)
    degree += 1
    sum = sum.add(factor.mul(term.constant))
    at = term.slope
  }

  sum
}

// Returns the basis at x, for as many terms as a polynomial has.
fn factors_for(polynomial: Polynomial, x: i128) -> List<Integer> {
  claim are_factors(result, polynomial, x)

  var factors: List<Integer> = [Integer.from_int(1)]

  // The others would all be 0.
  if x == 0 { return factors }

  var at: read Polynomial = polynomial
  while at is some(term) {
    decreases term_count(at)
    invariant factors.size >= 1 and factors.size + term_count(at) > term_count(polynomial)

    factors.push(next_factor(factors[factors.size - 1], factors.size - 1, x))
    at = term.slope
  }

  factors
}

// Given the basis at x for one degree, returns it for the next.
inline fn next_factor(factor: Integer, degree: Int, x: i128) -> Integer {
  claim if degree >= 0 and factor.value() == basis(degree, x) {
    result.value() == basis(degree + 1, x)
  }

  product = factor.mul(Integer.from_i128(x + degree))
  division = product.div_rem_floor(Integer.from_int(degree + 1)) else panic("no degree is below 0")

  // The prover finds this by itself, but only by a long search.
  proof if degree >= 0 and factor.value() == basis(degree, x) {
    quotient_is_basis(degree, x, division.quotient.value(), division.remainder.value())
  }

  division.quotient
}

// Evaluates a polynomial, given its basis at some x.
fn value_by(polynomial: Polynomial, factors: [Integer]) -> Integer {
  claim every x: i128 {
    if are_factors(factors, polynomial, x) { result.value() == terms(polynomial, 0, x) }
  }

  var sum = Integer.from_int(0)
  var at: read Polynomial = polynomial
  for _degree, factor in factors {
    invariant term_count(at) + _degree == term_count(polynomial)
    invariant every x: i128 {
      if are_factors(factors, polynomial, x) {
        sum.value() + terms(at, _degree, x) == terms(polynomial, 0, x)
      }
    }

    term = at else break
    sum = sum.add(factor.mul(term.constant))
    at = term.slope
  }

  sum
}

pub fn slope_of(polynomial: Polynomial) -> Polynomial { (try polynomial).slope }

// Returns the polynomial whose value at x is a(a_from + x) - b(b_from + x).
pub fn difference(a: Polynomial, a_from: i128, b: Polynomial, b_from: i128) -> Polynomial {
  claim is_difference(result, a, a_from, b, b_from)

  a_factors = factors_for(a, a_from)
  b_factors = factors_for(b, b_from)

  // A coefficient is the value at 0 of a slope, or of a slope's slope, and so on.
  var constants = List<Integer>(), plus = copy a, minus = copy b
  while plus is not none or minus is not none {
    decreases term_count(plus) + term_count(minus)
    invariant are_factors(a_factors, plus, a_from) and are_factors(b_factors, minus, b_from)
    invariant values_of(constants) + differences(plus, a_from, minus, b_from)
      == differences(a, a_from, b, b_from)

    constants.push(value_by(plus, a_factors).sub(value_by(minus, b_factors)))
    plus = slope_of(plus)
    minus = slope_of(minus)
  }

  with_coefficients(constants)
}

// Zeros at the end are left out, so that a polynomial that's always 0 is none.
fn with_coefficients(constants: [Integer]) -> Polynomial {
  claim has_coefficients(result, values_of(constants))

  var built: Polynomial = none
  for constant in reverse constants {
    if built is not none or not constant.is_zero() {
      built = Frozen.of(Sum { constant, slope: built })
    }
  }

  built
}
