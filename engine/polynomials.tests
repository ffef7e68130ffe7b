fn of(coefficients: [i8]) -> Polynomial {
  with_coefficients(coefficients.map(number => Integer.from_int(number)))
}

fn value_at(polynomial: Polynomial, x: i128) -> Integer {
  sum = polynomial else return Integer.from_int(0)
  sum.constant.add(sum_up_to(sum.slope, x))
}

// This is 1 + 2 * 4 + 3 * (4 * 5 / 2).
expect value_at(of([1, 2, 3]), 4) == Integer.from_int(39)

test "a difference has the values of one polynomial less the other's" (
  a: List<i8>,
  a_from: u32,
  b: List<i8>,
  b_from: u32,
  x: u32,
) {
  expected = value_at(of(a), i128(a_from) + x).sub(value_at(of(b), i128(b_from) + x))
  expect value_at(difference(of(a), a_from, of(b), b_from), x) == expected
}

test "a difference that's always 0 is none" (a: List<i8>, from: u32) {
  expect difference(of(a), from, of(a), from) is none
}
