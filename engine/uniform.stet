// Turns random words into a random number of any size, with no bias.

import big { Nat }

// Returns a number from 0 to `bound - 1`. Each is equally likely if the words are random.
pub fn below(bound: Nat, random_word: fn() -> u64) -> Nat {
  require not bound.is_zero()
  claim result.value() < bound.value()

  // Taking a remainder would favor small numbers, so one that's too large is thrown away. At least
  // half of the tries succeed.
  loop {
    words = List.filled_by(bound.limbs.size, _ => random_word())
    candidate = Nat.from_limbs(words).low_bits(bound.bit_length())
    if candidate.compare(bound) < 0 { return candidate }
  }
}
