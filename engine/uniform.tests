fn below_from(bound: Nat, words: [u64]) -> Nat {
  var unused = words.reversed()
  below(bound, () => unused.pop() else panic("it used too many words"))
}

test "each number comes from as many first words as any other" {
  bound = each(1..=20)
  var hits = List.filled(bound, 0)
  for word in 0..64 {
    var tries = 0
    number = below(Nat.from_u64(u64(bound)), () => {
      tries += 1
      if tries == 1 { u64(word) } else { 0 }
    })

    if tries == 1 { hits[Int(number.to_u64() else panic("it's below 20"))] += 1 }
  }

  expect hits[0] > 0 and hits.all(count => count == hits[0])
}

test "a number of several words is thrown away whole if it's too large" {
  bound = Nat.from_limbs([5, 2])
  expect below_from(bound, [4, 2]) == Nat.from_limbs([4, 2])
  expect below_from(bound, [5, 2, 0, 3, 9, 5]) == Nat.from_limbs([9, 1])
}
