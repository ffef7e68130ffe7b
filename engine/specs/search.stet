// Says what holds as a search places one prompt after another.

part of curves

// A search of a whole curve, for the schedule of `count` prompts that has `wanted` after it.
spec data Search { whole: Shape, gap: Int, count: Int, wanted: Int }

// The earliest time in this piece for the prompt that follows `times`.
spec fn earliest_in(part: Part, gap: Int, times: [Int]) -> Int {
  if times.size == 0 { part.start } else { max(part.start, times[times.size - 1] + gap) }
}

// The schedule that's wanted begins with `times`. It goes on with the one in `shape` that has
// `skip` after it.
spec fn is_search(search: Search, times: [Int], skip: Int, shape: Shape) -> Bool {
  :piece(part) = shape else return false
  from = earliest_in(part, search.gap, times)
  shapes.is_sound(shape, search.gap)
    and part.left == search.count - times.size
    and from < part.end
    and 0 <= skip < shapes.ways(shape, from)
    and shapes.leads_to(search.whole, search.gap, search.wanted, times, skip, shape, from)
}

// What's left of a curve from its last piece that starts with more than `skip` ways.
spec fn tail_above(shape: Shape, skip: Int) -> Shape {
  if shape is :piece(part) and part.next is :piece(_) and shapes.total(part.next) > skip {
    tail_above(part.next, skip)
  } else {
    shape
  }
}

// The curve falls to `skip` or below within its first piece.
spec fn falls_to(shape: Shape, gap: Int, skip: Int) -> Bool {
  shapes.is_sound(shape, gap)
    and shape is :piece(part)
    and falls_between(shape, skip, part.start, part.end)
}

// It does so between these two times in that piece.
spec fn falls_between(shape: Shape, skip: Int, low: Int, high: Int) -> Bool {
  shape is :piece(part)
    and part.start <= low < high <= part.end
    and shapes.ways(shape, high) <= skip < shapes.ways(shape, low)
}

// After a prompt at this time, the schedule that has `skip` after it has this many in `part.rest`.
spec fn skip_in_rest(part: Part, time: Int, skip: Int) -> Int {
  skip - shapes.ways(:piece(part), time + 1) + shapes.missed(part.rest, part.reach, time)
}
