// Says what a shape's values are, which schedules it counts, and how it numbers them.

part of shapes

// The curve's value at a time.
pub spec fn ways(shape: Shape, time: Int) -> Int {
  match shape {
    :zero => 0
    :piece(part) => if time < part.end { polynomial(part, time) } else { ways(part.next, time) }
  }
}

pub spec fn polynomial(part: Part, time: Int) -> Int { terms(part.ways, 0, part.origin - time) }

// The curve's value at its start.
pub spec fn total(shape: Shape) -> Int {
  if shape is :piece(part) { polynomial(part, part.start) } else { 0 }
}

// The pieces fit together. Each one meets the next, and leads to one that covers it a gap later.
pub spec fn is_sound(shape: Shape, gap: Int) -> Bool {
  match shape {
    :zero => true
    :piece(part) => fits_links(part, gap) and is_sound(part.rest, gap) and is_sound(part.next, gap)
  }
}

pub spec fn fits_links(part: Part, gap: Int) -> Bool {
  gap >= 1
    and part.start < part.end <= part.origin
    and (if part.next is :piece(next) { next.start == part.end and next.left == part.left })
    and (if part.rest is :piece(rest) {
      rest.left == part.left - 1
        and rest.start <= part.start + gap
        and rest.end >= part.end + gap
        and (if part.reach is some(reach) {
          reach >= gap and (rest.left > 0 or rest.end >= part.end + reach)
        })
        and is_slope(
          slope_of(part.ways),
          part.origin,
          part.rest,
          gap,
          part.reach,
          part.start,
          part.end,
        )
    } else {
      slope_of(part.ways) is none
    })
    and if part.left == 0 {
      terms(part.ways, 0, 0) == 1 and part.rest is :zero and part.next is :zero
    } else {
      part.left > 0 and polynomial(part, part.end) == total(part.next)
    }
}

// The ways in `rest` that come too late to follow a prompt at this time.
pub spec fn missed(rest: Shape, reach: Int?, time: Int) -> Int {
  if reach is some(ticks) { ways(rest, time + ticks) } else { 0 }
}

// From `start` up to `end`, the polynomial gives the ways to go on from a prompt.
pub spec fn is_slope(
  slope: Polynomial,
  origin: Int,
  rest: Shape,
  gap: Int,
  reach: Int?,
  start: Int,
  end: Int,
) -> Bool {
  opaque
  every time in start..end {
    terms(slope, 0, origin - time) == ways(rest, time + gap) - missed(rest, reach, time)
  }
}

pub spec fn starts_from(times: [Int], earliest: Int) -> Bool {
  times.size == 0 or times[0] >= earliest
}

// If the first time has a deadline, there's a second one that meets it.
pub spec fn is_in_reach(reach: Int?, times: [Int]) -> Bool {
  if reach is some(ticks) { times.size > 1 and times[1] < times[0] + ticks }
}

// This is one of the schedules that the curve counts.
pub spec fn holds(shape: Shape, gap: Int, times: [Int]) -> Bool {
  match shape {
    :zero => false
    :piece(part) => if times.size == 0 {
      part.left == 0
    } else if times[0] >= part.end {
      holds(part.next, gap, times)
    } else {
      times[0] >= part.start
        and starts_from(times[1..], times[0] + gap)
        and is_in_reach(part.reach, times)
        and holds(part.rest, gap, times[1..])
    }
  }
}

// How many of the curve's schedules come after this one in dictionary order.
pub spec fn later_than(shape: Shape, times: [Int]) -> Int {
  match shape {
    :zero => 0
    :piece(part) => if times.size == 0 {
      0
    } else if times[0] >= part.end {
      later_than(part.next, times)
    } else {
      ways(shape, times[0] + 1)
        + later_than(part.rest, times[1..])
        - missed(part.rest, part.reach, times[0])
    }
  }
}

// `times` lead from the whole curve to `shape`, where the next prompt can't be before `from`. With
// the schedule that's numbered `skip` there, they make the one that's numbered `wanted`.
pub spec fn leads_to(
  whole: Shape,
  gap: Int,
  wanted: Int,
  times: [Int],
  skip: Int,
  shape: Shape,
  from: Int,
) -> Bool {
  opaque
  every rest: Schedule {
    if holds(shape, gap, rest.times)
        and starts_from(rest.times, from)
        and later_than(shape, rest.times) == skip {
      holds(whole, gap, times + rest.times) and later_than(whole, times + rest.times) == wanted
    }
  }
}

spec fn piece_count(shape: Shape) -> Int {
  claim result >= 0

  match shape {
    :zero => 0
    :piece(part) => 1 + piece_count(part.rest) + piece_count(part.next)
  }
}
