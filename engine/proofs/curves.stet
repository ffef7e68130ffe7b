// Lemmas that tie the code of curves to their shapes.

part of curves

spec fn part_of(curve: Curve, known: [Shape]) -> Part {
  if shape_of(curve, known) is :piece(part) { return part }
  Part { left: 0, start: 0, end: 0, origin: 0, constant: 0, rest: :zero, next: :zero }
}

// The schedule that has `wanted` after it begins with `times`. It goes on with the one in `shape`
// that has `skip` after it, which starts at `from` or later.
spec fn is_search(
  whole: Shape,
  gap: Int,
  count: Int,
  wanted: Int,
  times: [Int],
  skip: Int,
  shape: Shape,
  from: Int,
) -> Bool {
  shapes.is_sound(shape, gap)
    and shape is :piece(part)
    and part.left == count - times.size
    and part.start <= from < part.end
    and 0 <= skip < shapes.ways(shape, from)
    and shapes.leads_to(whole, gap, times, wanted - skip, shape, from)
}

proof fn search_finds_prompt(
  whole: Shape,
  gap: Int,
  count: Int,
  wanted: Int,
  times: [Int],
  skip: Int,
  part: Part,
  from: Int,
  time: Int,
) {
  require is_search(whole, gap, count, wanted, times, skip, :piece(part), from), times.size < count
  require part.start <= time < part.end

  spec after = shapes.ways(:piece(part), time + 1)

  require after <= skip < shapes.ways(:piece(part), time)

  claim is_search(whole, gap, count, wanted, times + [time], skip - after, part.rest, time + gap)

  if time < from { shapes.ways_never_rise(:piece(part), gap, time + 1, from) }
  shapes.ways_add_up(part, gap, time)
  shapes.leads_to_rest(whole, gap, times, wanted - skip, part, from, time)
}
