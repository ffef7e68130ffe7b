// Says what holds as a search places one prompt after another.

part of curves

spec fn part_of(curve: Curve, known: [Shape]) -> Part {
  if shape_of(curve, known) is :piece(part) { return part }
  Part { left: 0, start: 0, end: 0, origin: 0, ways: none, rest: :zero, reach: none, next: :zero }
}

// The schedule that has `wanted` after it begins with `times`. It goes on with the one in `shape`
// that has `skip` after it, which starts at `from` or later.
spec fn is_search(
  whole: Shape,
  gap: Int,
  count: Int,
  wanted: Int,
  times: [Int],
  skip: Int,
  shape: Shape,
  from: Int,
) -> Bool {
  shapes.is_sound(shape, gap)
    and shape is :piece(part)
    and part.left == count - times.size
    and part.start <= from < part.end
    and 0 <= skip < shapes.ways(shape, from)
    and shapes.leads_to(whole, gap, wanted, times, skip, shape, from)
}
