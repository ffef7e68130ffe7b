// Turns random words into a random number of any size, with no bias.

import big { Nat, limbs_value, power }

// Returns a number from 0 to `bound - 1`. Each is equally likely if the words are random.
pub fn below(bound: Nat, random_word: fn() -> u64) -> Nat {
  require not bound.is_zero()
  claim result.value() < bound.value()

  // Each try could be any of those numbers, and the result is the first try that is one.
  claim before random_bits(bits, _) { bound.value() <= power(2, bits) }
  claim last random_bits returned tried and tried.value() == result.value()
  claim before random_bits(_, _) {
    every random_bits(_, _) returned earlier { earlier.value() >= bound.value() }
  }

  // Taking a remainder would favor small numbers, so one that's too large is thrown away. At least
  // half of the tries succeed.
  loop {
    candidate = random_bits(bound.bit_length(), random_word)
    if candidate.compare(bound) < 0 { return candidate }
  }
}

fn random_bits(bits: Size, random_word: fn() -> u64) -> Nat {
  // Every bit of the number is a different bit of the words.
  claim last Nat.from_limbs(drawn) returned _
    and 64 * drawn.size >= bits
    and result.value() == limbs_value(drawn) % power(2, bits)

  words = List.filled_by(bits.ceil_div(64), _ => random_word())
  Nat.from_limbs(words).low_bits(bits)
}
