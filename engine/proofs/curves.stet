// Lemmas about what's left of a curve from some time on.

part of curves

proof fn tail_is_sound(shape: Shape, gap: Int, time: Int) {
  require shapes.is_sound(shape, gap)
  claim shapes.is_sound(tail_at(shape, time), gap)
  claim if tail_at(shape, time) is :piece(tail) {
    shape is :piece(part)
      and part.left == tail.left
      and tail.start <= max(part.start, time)
      and time < tail.end
      and (part.left > 0 or tail.end == part.end)
  }

  if shape is :piece(part) { tail_is_sound(part.next, gap, time) }
}

proof fn tail_holds(shape: Shape, gap: Int, time: Int, times: [Int]) {
  require shapes.is_sound(shape, gap), shapes.starts_from(times, time)
  require if shape is :piece(part) { part.left > 0 or time < part.end }
  claim shapes.holds(tail_at(shape, time), gap, times) == shapes.holds(shape, gap, times)

  if shape is :piece(part) and time >= part.end { tail_holds(part.next, gap, time, times) }
}

proof fn tail_of_tail(shape: Shape, time: Int, later: Int) {
  claim if time <= later {
    tail_at(tail_at(shape, time), later) == tail_at(shape, later)
  }

  if shape is :piece(part) { tail_of_tail(part.next, time, later) }
}

proof fn tail_has_ways(shape: Shape, time: Int, later: Int) {
  require time <= later
  claim shapes.ways(tail_at(shape, time), later) == shapes.ways(shape, later)

  if shape is :piece(part) { tail_has_ways(part.next, time, later) }
}
