fn below_from(bound: Nat, words: [u64]) -> Nat {
  var unused = words.reversed()
  below(bound, () => unused.pop() else panic("it used too many words"))
}

test "each number comes from as many first words as any other" {
  bound = each(1..=20)
  var hits = List.filled(bound, 0)
  for word in 0..64 {
    var tries = 0
    number = below(Nat.from_u64(u64(bound)), () => {
      tries += 1
      if tries == 1 { u64(word) } else { 0 }
    })

    if tries == 1 { hits[Int(number.to_u64() else panic("it's below 20"))] += 1 }
  }

  expect hits[0] > 0 and hits.all(count => count == hits[0])
}

test "a number of several words is thrown away whole if it's too large" {
  bound = Nat.from_limbs([5, 2])
  expect below_from(bound, [4, 2]) == Nat.from_limbs([4, 2])
  expect below_from(bound, [5, 2, 0, 3, 9, 5]) == Nat.from_limbs([9, 1])
}

test "each bit of the words is that bit of the number, however many words there are" {
  size = each(1, 2, 3, 4, 5, 17)
  bits = 64 * size - each(0, 1, 62)
  bound = Nat.from_limbs(List.filled(size, u64.max_value())).low_bits(bits)
  for bit in 0..64 * size {
    single = Nat.from_u64(1).shl(bit)
    expect below_from(bound, single.low_limbs(size)) == if bit < bits { single } else { Nat.zero() }
  }
}

test "it keeps trying, however many numbers are too large" {
  expect below_from(Nat.from_u64(5), List.filled(1_000, u64(7)) + [3]) == Nat.from_u64(3)
}
