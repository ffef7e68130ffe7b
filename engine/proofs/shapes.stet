// Lemmas about the values of a curve, and the numbers that it gives its schedules.

part of shapes

// The ways from an open tick are those that pass it by, and those that put a prompt there.
pub proof fn ways_add_up(part: Part, gap: Int, time: Int) {
  require is_sound(:piece(part), gap), part.left > 0, part.start <= time < part.end
  claim ways(:piece(part), time)
    == ways(:piece(part), time + 1)
      + ways(part.rest, time + gap)
      - missed(part.rest, part.reach, time)

  polynomials.rises_by_slope(part.ways, part.origin - time)
}

pub proof fn ways_never_rise(shape: Shape, gap: Int, time: Int, later: Int) {
  require is_sound(shape, gap), time <= later, if shape is :piece(part) { part.start <= time }
  decreases (piece_count(shape), if shape is :piece(part) { max(part.end - time, 0) } else { 0 })
  claim ways(shape, time) >= ways(shape, later) >= 0

  if shape is :piece(part) and part.left > 0 {
    if time >= part.end {
      ways_never_rise(part.next, gap, time, later)
    } else {
      ways_add_up(part, gap, time)
      ways_never_rise(part.rest, gap, time + gap, time + max(part.reach else gap, gap))
      ways_never_rise(shape, gap, time + 1, max(later, time + 1))
    }
  }
}

// The schedules that start from a time are numbered below the curve's value at that time.
pub proof fn numbers_are_in_range(shape: Shape, gap: Int, time: Int, times: [Int]) {
  require is_sound(shape, gap), holds(shape, gap, times), starts_from(times, time)
  require shape is :piece(part) and part.start <= time and (part.left > 0 or time < part.end)
  claim 0 <= later_than(shape, times) < ways(shape, time)
  claim if times.size > 0 { later_than(shape, times) >= ways(shape, times[0] + 1) }

  if shape is :piece(part) and times.size > 0 {
    first = times[0]
    ways_never_rise(shape, gap, time, first)
    if first >= part.end {
      numbers_are_in_range(part.next, gap, first, times)
    } else {
      ways_add_up(part, gap, first)
      ways_never_rise(shape, gap, first + 1, first + 1)
      numbers_are_in_range(part.rest, gap, first + gap, times[1..])
      if part.reach is some(reach) { ways_never_rise(part.rest, gap, times[1] + 1, first + reach) }
    }
  }
}

// Those that start earlier are numbered from that value up.
pub proof fn number_tells_start(shape: Shape, gap: Int, time: Int, times: [Int]) {
  require is_sound(shape, gap), holds(shape, gap, times)
  require shape is :piece(part) and part.start <= time and (part.left > 0 or time < part.end)
  claim starts_from(times, time) == (later_than(shape, times) < ways(shape, time))

  if starts_from(times, time) {
    numbers_are_in_range(shape, gap, time, times)
  } else {
    numbers_are_in_range(shape, gap, times[0], times)
    ways_never_rise(shape, gap, times[0] + 1, time)
  }
}

// The numbers follow dictionary order, so no two schedules share one.
pub proof fn numbers_are_in_order(shape: Shape, gap: Int, a: [Int], b: [Int]) {
  require is_sound(shape, gap), holds(shape, gap, a), holds(shape, gap, b)
  claim (later_than(shape, a) > later_than(shape, b)) == rules.comes_before(a, b)
  claim if later_than(shape, a) == later_than(shape, b) { a == b }

  if shape is :piece(part) {
    if a.size > 0 {
      if a[0] != b[0] {
        numbers_are_in_range(shape, gap, a[0], a)
        numbers_are_in_range(shape, gap, b[0], b)
        ways_never_rise(shape, gap, min(a[0], b[0]) + 1, max(a[0], b[0]))
      } else if a[0] >= part.end {
        numbers_are_in_order(part.next, gap, a, b)
      } else {
        numbers_are_in_order(part.rest, gap, a[1..], b[1..])
      }
    }
  }
}

pub proof fn leads_on(
  whole: Shape,
  gap: Int,
  wanted: Int,
  times: [Int],
  skip: Int,
  shape: Shape,
  from: Int,
  rest: Schedule,
) {
  require leads_to(whole, gap, wanted, times, skip, shape, from)
  require holds(shape, gap, rest.times), starts_from(rest.times, from)
  require later_than(shape, rest.times) == skip
  claim holds(whole, gap, times + rest.times)
  claim later_than(whole, times + rest.times) == wanted
}

pub proof fn leads_to_next(
  whole: Shape,
  gap: Int,
  wanted: Int,
  times: [Int],
  skip: Int,
  part: Part,
  from: Int,
) {
  require fits_links(part, gap), from <= part.end
  require leads_to(whole, gap, wanted, times, skip, :piece(part), from)
  claim leads_to(whole, gap, wanted, times, skip, part.next, part.end)
}

pub proof fn leads_to_rest(
  whole: Shape,
  gap: Int,
  wanted: Int,
  times: [Int],
  skip: Int,
  part: Part,
  from: Int,
  time: Int,
) {
  require is_sound(:piece(part), gap), part.start <= from <= time < part.end
  require leads_to(whole, gap, wanted, times, skip, :piece(part), from)
  require skip >= ways(:piece(part), time + 1)

  spec left = skip - ways(:piece(part), time + 1) + missed(part.rest, part.reach, time)
  claim leads_to(whole, gap, wanted, times + [time], left, part.rest, time + gap)

  prove every rest: Schedule {
    if holds(part.rest, gap, rest.times)
        and starts_from(rest.times, time + gap)
        and later_than(part.rest, rest.times) == left {
      holds(whole, gap, (times + [time]) + rest.times)
        and later_than(whole, (times + [time]) + rest.times) == wanted
    }
  } by {
    longer = Schedule { times: [time] + rest.times }
    prove longer.times[1..] == rest.times
    prove times + longer.times == (times + [time]) + rest.times
    if part.reach is some(reach) { number_tells_start(part.rest, gap, time + reach, rest.times) }
    leads_on(whole, gap, wanted, times, skip, :piece(part), from, longer)
  }

  unfold leads_to(whole, gap, wanted, times + [time], left, part.rest, time + gap)
}
