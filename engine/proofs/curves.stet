// Lemmas that tie the code of curves to their shapes.

part of curves

spec fn part_of(curve: Curve, known: [Shape]) -> Part {
  if shape_of(curve, known) is :piece(part) { return part }
  Part { left: 0, start: 0, end: 0, origin: 0, constant: 0, slope: none, rest: :zero, next: :zero }
}

// The schedule that has `wanted` after it begins with `times`. It goes on with the one in `shape`
// that has `skip` after it, which starts at `from` or later.
spec fn is_search(
  whole: Shape,
  gap: Int,
  count: Int,
  wanted: Int,
  times: [Int],
  skip: Int,
  shape: Shape,
  from: Int,
) -> Bool {
  shapes.is_sound(shape, gap)
    and shape is :piece(part)
    and part.left == count - times.size
    and part.start <= from < part.end
    and 0 <= skip < shapes.ways(shape, from)
    and shapes.leads_to(whole, gap, times, wanted - skip, shape, from)
}

proof fn search_finds_prompt(
  whole: Shape,
  gap: Int,
  count: Int,
  wanted: Int,
  times: [Int],
  skip: Int,
  part: Part,
  from: Int,
  time: Int,
) {
  require is_search(whole, gap, count, wanted, times, skip, :piece(part), from), times.size < count
  require part.start <= time < part.end

  spec after = shapes.ways(:piece(part), time + 1)

  require after <= skip < shapes.ways(:piece(part), time)

  claim is_search(whole, gap, count, wanted, times + [time], skip - after, part.rest, time + gap)

  if time < from { shapes.ways_never_rise(:piece(part), gap, time + 1, from) }
  shapes.ways_add_up(part, gap, time)
  shapes.leads_to_rest(whole, gap, times, wanted - skip, part, from, time)
}

// What's left of a curve from the piece that has this time.
spec fn tail_at(shape: Shape, time: Int) -> Shape {
  match shape {
    :zero => :zero
    :piece(part) => if time < part.end { shape } else { tail_at(part.next, time) }
  }
}

proof fn tail_is_sound(shape: Shape, gap: Int, time: Int) {
  require shapes.is_sound(shape, gap)
  claim shapes.is_sound(tail_at(shape, time), gap)
  claim if tail_at(shape, time) is :piece(tail) { shape is :piece(part) and part.left == tail.left }

  if shape is :piece(part) { tail_is_sound(part.next, gap, time) }
}

proof fn tail_holds(shape: Shape, gap: Int, time: Int, times: [Int]) {
  require shapes.is_sound(shape, gap), shapes.starts_from(times, time)
  require if shape is :piece(part) { part.left > 0 or time < part.end }
  claim shapes.holds(tail_at(shape, time), gap, times) == shapes.holds(shape, gap, times)

  if shape is :piece(part) and time >= part.end { tail_holds(part.next, gap, time, times) }
}

// The time that the first `count` pieces reach.
spec fn end_of(found: [Curve], count: Int, known: [Shape], start: Int) -> Int {
  if 0 < count <= found.size { part_of(found[count - 1], known).end } else { start }
}

// These are the pieces of the curve from `start` on, with none left out.
spec fn are_parts(found: [Curve], known: [Shape], whole: Shape, start: Int, end: Int) -> Bool {
  every i, id in found {
    part = part_of(id, known)
    from = end_of(found, i, known, start)
    max(part.start, start) == from
      and from < min(part.end, end)
      and tail_at(whole, from) == :piece(part)
  }
}

// The shape is one piece that sums `rest`, and goes on to `next`.
spec fn is_sum(shape: Shape, next: Shape, rest: Shape, gap: Int, start: Int, end: Int) -> Bool {
  shape is :piece(part)
    and rest is :piece(after)
    and part.next == next
    and part.rest == rest
    and part.start == start
    and part.end == end
    and part.left == after.left + 1
    and part.origin == after.origin - gap
    and shapes.polynomial(part, end) == shapes.total(next)
}

// A curve can be padded back through time in which no prompt leads anywhere.
proof fn padding_extends(
  padded: Shape,
  shape: Shape,
  base: Shape,
  rest: Shape,
  gap: Int,
  start: Int,
  done: Int,
  end: Int,
) {
  require is_extension(shape, base, rest, gap, done, end), is_padded(padded, shape, gap, start)
  require start == done or (start < done <= end and tail_at(rest, start + gap) is :zero)
  require if start < done and rest is :piece(after) {
    shapes.is_sound(rest, gap) and (after.left > 0 or after.end >= end + gap)
  }

  claim is_extension(padded, base, rest, gap, start, end)
}

proof fn sum_extends(
  shape: Shape,
  next: Shape,
  base: Shape,
  rest: Shape,
  gap: Int,
  start: Int,
  done: Int,
  end: Int,
) {
  require start < done <= end, can_extend(base, rest, gap, start, end)
  require is_extension(next, base, rest, gap, done, end)
  require is_sum(shape, next, tail_at(rest, start + gap), gap, start, done)
  require tail_at(rest, start + gap) is :piece(tail)
    and tail.start <= start + gap
    and tail.end >= done + gap
  claim is_extension(shape, base, rest, gap, start, end)

  tail_is_sound(rest, gap, start + gap)
  prove every schedule: Schedule {
    shapes.holds(shape, gap, schedule.times)
      == (shapes.holds(next, gap, schedule.times)
        or starts_in(rest, gap, start, done, schedule.times))
  } by {
    times = schedule.times
    if times.size > 0 and shapes.starts_from(times[1..], start + gap) {
      tail_holds(rest, gap, start + gap, times[1..])
    }
  }
}
