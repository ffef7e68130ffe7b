// Polynomials in a basis that makes a running sum trivial:
//
//     c0 + c1 * x + c2 * x(x + 1)/2! + c3 * x(x + 1)(x + 2)/3! + ...
//
// The running sum of each of those terms is the next term, so summing a polynomial just moves its
// coefficients along and adds a new c0. A polynomial therefore stores only its c0, and shares the
// rest with the one that it sums.

part proofs/polynomials

import big { Integer }

// None is the polynomial that's always 0.
pub type Polynomial = Frozen<Sum>?

// Its value at x is the constant, plus the slope's values from 1 to x.
pub data Sum { constant: Integer, slope: Polynomial }

// x(x + 1)(x + 2).../degree!, with `degree` factors.
pub spec fn basis(degree: Int, x: Int) -> Int {
  claim if degree > 0 and x == 0 { result == 0 }

  if degree <= 0 { 1 } else { (basis(degree - 1, x) * (x + degree - 1)).floor_div(degree) }
}

// The polynomial's value at x, once it has been summed `degree` times.
pub spec fn terms(polynomial: Polynomial, degree: Int, x: Int) -> Int {
  claim if degree > 0 and x == 0 { result == 0 }

  if polynomial is some(sum) {
    basis(degree, x) * sum.constant.value() + terms(sum.slope, degree + 1, x)
  } else {
    0
  }
}

// Adds up a polynomial's values from 1 to x.
pub fn sum_up_to(polynomial: Polynomial, x: i128) -> Integer {
  claim result.value() == terms(polynomial, 1, x)

  first = polynomial else return Integer.from_int(0)
  if x == 0 { return Integer.from_int(0) }

  var factor = Integer.from_i128(x), sum = factor.mul(first.constant), degree = 1
  var at: read Polynomial = first.slope
  while at is some(term) {
    decreases term_count(at)
    invariant degree >= 0 and factor.value() == basis(degree, x)
    invariant sum.value() + terms(at, degree + 1, x) == terms(polynomial, 1, x)

    product = factor.mul(Integer.from_i128(x + degree))
    degree += 1
    division = product.div_rem_floor(Integer.from_int(degree)) else panic("the degree isn't 0")
    factor = division.quotient
    sum = sum.add(factor.mul(term.constant))
    prove factor.value() == basis(degree, x)
    at = term.slope
  }

  sum
}

fn value_at(polynomial: Polynomial, x: i128) -> Integer {
  claim result.value() == terms(polynomial, 0, x)

  sum = polynomial else return Integer.from_int(0)
  sum.constant.add(sum_up_to(sum.slope, x))
}

pub fn slope_of(polynomial: Polynomial) -> Polynomial { (try polynomial).slope }

// Returns the polynomial whose value at x is a(a_from + x) - b(b_from + x).
pub fn difference(a: Polynomial, a_from: i128, b: Polynomial, b_from: i128) -> Polynomial {
  claim is_difference(result, a, a_from, b, b_from)

  // A coefficient is the value at 0 of a slope, or of a slope's slope, and so on.
  var constants = List<Integer>(), plus = copy a, minus = copy b
  while plus is not none or minus is not none {
    decreases term_count(plus) + term_count(minus)
    invariant values_of(constants) + differences(plus, a_from, minus, b_from)
      == differences(a, a_from, b, b_from)

    constants.push(value_at(plus, a_from).sub(value_at(minus, b_from)))
    plus = slope_of(plus)
    minus = slope_of(minus)
  }

  with_coefficients(constants)
}

// Zeros at the end are left out, so that a polynomial that's always 0 is none.
fn with_coefficients(constants: [Integer]) -> Polynomial {
  claim has_coefficients(result, values_of(constants))

  var built: Polynomial = none
  for _at, constant in reverse constants {
    invariant has_coefficients(built, values_of(constants)[_at..])

    if built is not none or not constant.is_zero() {
      built = Frozen.of(Sum { constant, slope: built })
    }
  }

  built
}
