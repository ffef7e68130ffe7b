// Lemmas about the values of a curve.

part of shapes

spec fn piece_count(shape: Shape) -> Int {
  claim result >= 0

  match shape {
    :zero => 0
    :piece(part) => 1 + piece_count(part.rest) + piece_count(part.next)
  }
}

proof fn ways_are_natural(shape: Shape, gap: Int, time: Int) {
  require is_sound(shape, gap), if shape is :piece(part) { part.start <= time }
  decreases (piece_count(shape), if shape is :piece(part) { max(part.end - time, 0) } else { 0 })
  claim ways(shape, time) >= 0

  if shape is :piece(part) and part.left > 0 {
    if time >= part.end {
      ways_are_natural(part.next, gap, time)
    } else {
      ways_add_up(part, gap, time)
      ways_are_natural(part.rest, gap, time + gap)
      ways_are_natural(shape, gap, time + 1)
    }
  }
}
