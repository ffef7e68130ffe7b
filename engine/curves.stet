// Counts schedules without visiting each tick.
//
// A *curve* gives, for each time, the number of ways to finish a schedule if its next prompt can't
// be earlier than that time. So a curve never rises. It's stored as a linked list of *pieces*, each
// of which is one polynomial, and is above 0 throughout. The curve is 0 after its last piece.
// Curves share their tails.
//
// If the next prompt is at time u, the rest of the schedule starts from u + gap. So the curve with
// one more prompt to place is a running sum of the curve that's left after it:
//
//     ways(t) = ways(t + 1) + rest(t + gap)    if tick t is open
//     ways(t) = ways(t + 1)                    if it's closed

part proofs/curves

import big { Integer }
import ./polynomials { Sum, sum_up_to }
import ./rules { Schedule }
import ./shapes { Part, Shape }

// Wider than a tick, so that adding a gap to any tick can't overflow.
pub type Time = i128

// A curve is named by its first piece. Where a curve is optional, none is the curve that's
// always 0.
pub type Curve = index of Curves.pieces

pub type Curves {
  pub readonly gap: Time,
  pieces: List<Piece>,
  // What the curve that starts with each piece means.
  pub readonly shapes: ProofOnly<List<Shape>>,
}
  claim @shapes.size == @pieces.size
  claim every i, piece in @pieces {
    are_links_known(piece, @shapes)
      and @shapes[i] == shape_of_piece(piece, @shapes)
      and piece.ways_at_start.value() == shapes.total(@shapes[i])
  }
  // Links only lead to older pieces, so following them comes to an end.
  claim every i, piece in @pieces {
    most_pieces(piece.rest) <= i and most_pieces(piece.next) <= i
  }
  // A curve never changes once it's built.
  claim every method { @gap == old @gap and (old @shapes).is_prefix_of(@shapes) }

pub type Piece {
  start: Time,
  end: Time,
  origin: Time,
  // A polynomial in `origin` less the time.
  ways: Frozen<Sum>,
  // The piece that this one sums, a gap later. A flat piece has none, and takes no prompts.
  rest: Curve?,
  // The piece that starts where this one ends.
  next: Curve?,
  ways_at_start: Integer,
}

pub fn Curves.new(gap: Time) -> Curves { Curves { gap, pieces: [], shapes: proof_only([]) } }

// Returns the curve of a schedule that's complete, which can be finished in just one way. It covers
// each time that a prompt before `end` can lead to.
pub fn Curves.finished(edit self, end: Time) -> Curve {
  claim is_known(result, @shapes)
  claim if @gap >= 1 { is_finished(shape_of(result, @shapes), @gap, end) }

  @add(flat_piece(end, end + @gap, Integer.from_int(1), none))
}

// Returns the number of ways from the time at which a curve starts.
pub fn Curves.total(self, curve: Curve?) -> Integer {
  claim is_known(curve, @shapes) and result.value() == shapes.total(shape_of(curve, @shapes))

  if curve is some(first) { @pieces[first].ways_at_start } else { Integer.from_int(0) }
}

// Extends a curve back to `start`, through time that takes no prompts.
pub fn Curves.extend_closed(edit self, curve: Curve?, start: Time) -> Curve? {
  spec base = shape_of(curve, old @shapes)
  claim is_known(curve, old @shapes) and is_known(result, @shapes)
  claim if shapes.is_sound(base, @gap) { is_padded(shape_of(result, @shapes), base, @gap, start) }

  first = try curve
  piece = @pieces[first]
  if start >= piece.start { return first }

  // Two flat pieces are joined, or their boundary would split every curve that's built on them.
  @add(
    if piece.rest is none {
      flat_piece(start, piece.end, piece.ways_at_start, piece.next)
    } else {
      flat_piece(start, piece.start, piece.ways_at_start, first)
    }
  )
}

// Extends a curve that starts at `end` back to `start`, through open time. A prompt in that time
// leads on to `rest`, which has to start by `start` plus the gap.
pub fn Curves.extend_open(
  edit self,
  curve: Curve?,
  start: Time,
  end: Time,
  rest: Curve?,
) -> Curve? {
  spec base = shape_of(curve, old @shapes)
  spec after = shape_of(rest, old @shapes)
  spec is_possible = is_known(curve, old @shapes)
    and is_known(rest, old @shapes)
    and can_extend(base, after, old @gap, start, end)
  claim is_known(result, @shapes)
  claim if is_possible {
    is_extension(shape_of(result, @shapes), base, after, @gap, start, end)
  }

  var result = curve
  parts = @pieces_between(rest, start + @gap, end + @gap)
  spec var done = max(start, end)
  for _at, part in reverse parts {
    invariant @gap == old @gap and (old @shapes).is_prefix_of(@shapes)
    invariant done
      == if _at == parts.size {
        max(start, end)
      } else {
        max(part_of(parts[_at], old @shapes).start - @gap, start)
      }

    invariant if is_possible {
      is_known(result, @shapes)
        and is_extension(shape_of(result, @shapes), base, after, @gap, done, end)
    }

    part_start = max(@pieces[part].start - @gap, start)
    part_end = min(@pieces[part].end - @gap, end)

    spec so_far = shape_of(result, @shapes)

    // This only adds a piece if `rest` has fallen to 0 before the open time is over.
    result = @extend_closed(result, part_end)
    spec padded = shape_of(result, @shapes)
    proof if is_possible {
      padding_extends(padded, so_far, base, after, @gap, part_end, done, end)
    }

    proof if is_possible { tail_is_sound(after, @gap, part_start + @gap) }
    result = @extend_by_sum(result, part_start, part_end, part)
    prove shape_of(part, @shapes) == shape_of(part, old @shapes)
    proof if is_possible {
      sum_extends(shape_of(result, @shapes), padded, base, after, @gap, part_start, part_end, end)
    }

    spec done = part_start
  }

  spec so_far = shape_of(result, @shapes)
  result = @extend_closed(result, start)
  proof if is_possible {
    padding_extends(shape_of(result, @shapes), so_far, base, after, @gap, start, done, end)
  }

  result
}

// Returns the schedule of `count` prompts that has `later` others after it in dictionary order.
pub fn Curves.schedule(self, curve: Curve, count: Int, take later: Integer) -> List<Int> {
  spec whole = shape_of(curve, @shapes)
  spec wanted = (old later).value()
  spec is_possible = shapes.is_sound(whole, @gap)
    and whole is :piece(first)
    and first.left == count
    and 0 <= wanted < shapes.total(whole)
  claim if is_possible {
    shapes.holds(whole, @gap, result) and shapes.later_than(whole, result) == wanted
  }

  var times = List<Int>(), at = curve, skip = later
  spec var from = part_of(curve, @shapes).start
  for _placed in 0..count {
    invariant if is_possible {
      is_search(whole, @gap, count, wanted, times, skip.value(), shape_of(at, @shapes), from)
    }

    invariant times.size == _placed

    // The next prompt is at the last time that has more ways than there are to skip.
    while @pieces[at].next is some(next) and @pieces[next].ways_at_start.compare(skip) > 0 {
      decreases Int(at)
      invariant if is_possible {
        is_search(whole, @gap, count, wanted, times, skip.value(), shape_of(at, @shapes), from)
      }

      spec passed = part_of(at, @shapes)
      proof if is_possible {
        shapes.leads_to_next(whole, @gap, times, wanted - skip.value(), passed, from)
      }

      spec from = passed.end
      at = next
    }

    piece = @pieces[at]
    spec part = part_of(at, @shapes)
    spec shape = shape_of(at, @shapes)
    proof if is_possible { shapes.ways_never_rise(shape, @gap, part.start, from) }
    var low = piece.start, high = piece.end, ways_at_high = @total(piece.next)
    while high - low > 1 {
      invariant if is_possible {
        part.start <= low < high <= part.end
          and ways_at_high.value() == shapes.ways(shape, high)
          and ways_at_high.value() <= skip.value() < shapes.ways(shape, low)
      }

      middle = low + (high - low) / 2
      ways = piece.ways_at(middle)
      if ways.compare(skip) > 0 { low = middle } else { (high, ways_at_high) = (middle, ways) }
    }

    proof if is_possible {
      search_finds_prompt(whole, @gap, count, wanted, times, skip.value(), part, from, low)
    }

    spec from = low + @gap
    times.push(Int(low))
    skip = skip.sub(ways_at_high)
    at = piece.rest else panic("a curve only falls where a prompt can go")
  }

  proof if is_possible {
    shapes.leads_on(
      whole,
      @gap,
      times,
      wanted - skip.value(),
      shape_of(at, @shapes),
      from,
      Schedule { times: [] },
    )
  }

  times
}

fn Curves.extend_by_sum(edit self, next: Curve?, start: Time, end: Time, rest: Curve) -> Curve {
  claim is_known(result, @shapes)
  claim is_sum(
    shape_of(result, @shapes),
    shape_of(next, old @shapes),
    shape_of(rest, old @shapes),
    @gap,
    start,
    end,
  )

  origin = @pieces[rest].origin - @gap

  // The constant is whatever makes this piece meet the next one.
  slope = some(@pieces[rest].ways)
  constant = @total(next).sub(sum_up_to(slope, origin - end))
  ways_at_start = constant.add(sum_up_to(slope, origin - start))
  ways = Frozen.of(Sum { constant, slope })
  @add(Piece { start, end, origin, ways, rest, next, ways_at_start })
}

fn Piece.ways_at(self, time: Time) -> Integer {
  @ways.constant.add(sum_up_to(@ways.slope, @origin - time))
}

// Lists the pieces of a curve that overlap a range of times.
fn Curves.pieces_between(self, curve: Curve?, start: Time, end: Time) -> List<Curve> {
  spec whole = shape_of(curve, @shapes)
  spec is_possible = shapes.is_sound(whole, @gap)
    and if whole is :piece(first) { first.start <= start }
  claim every id in result { start < end and is_known(id, @shapes) }
  claim if is_possible {
    reached = end_of(result, result.size, @shapes, start)
    are_parts(result, @shapes, whole, start, end)
      and (reached >= end or tail_at(whole, reached) is :zero)
  }

  var found = List<Curve>(), at = curve
  while start < end and at is some(id) and @pieces[id].start < end {
    decreases most_pieces(at)

    spec reached = end_of(found, found.size, @shapes, start)

    invariant every id in found { start < end and is_known(id, @shapes) }
    invariant if is_possible {
      reached >= start and are_parts(found, @shapes, whole, start, end)
    }

    invariant if is_possible {
      shapes.is_sound(shape_of(at, @shapes), @gap)
        and if shape_of(at, @shapes) is :piece(part) {
          if found.is_empty() { part.start <= start } else { part.start == reached }
        }
    }

    invariant if is_possible {
      every time: Time {
        if time >= reached { tail_at(whole, time) == tail_at(shape_of(at, @shapes), time) }
      }
    }

    if @pieces[id].end > start { found.push(id) }
    at = @pieces[id].next
  }

  found
}

fn Curves.add(edit self, take piece: Piece) -> Curve {
  proved require are_links_known(piece, @shapes)
  proved require piece.ways_at_start.value() == shapes.total(shape_of_piece(piece, @shapes))
  claim Int(result) == old @shapes.size
    and @shapes == old @shapes + [shape_of_piece(piece, old @shapes)]

  @shapes = proof_only(@shapes + [shape_of_piece(piece, @shapes)])
  @pieces.push(piece)
  Curve.at(@pieces, @pieces.size - 1)
}

fn flat_piece(start: Time, end: Time, ways: Integer, next: Curve?) -> Piece {
  flat = Frozen.of(Sum { constant: ways, slope: none })
  Piece { start, end, origin: end, ways: flat, rest: none, next, ways_at_start: ways }
}

// `known` has the shape of each piece that has been added so far.
pub spec fn is_known(curve: Curve?, known: [Shape]) -> Bool {
  if curve is some(id) { Int(id) < known.size }
}

pub spec fn shape_of(curve: Curve?, known: [Shape]) -> Shape {
  if curve is some(id) and Int(id) < known.size { known[Int(id)] } else { :zero }
}

spec fn are_links_known(piece: Piece, known: [Shape]) -> Bool {
  is_known(piece.rest, known) and is_known(piece.next, known)
}

// The most pieces that a chain of links can have, if it starts with this one.
spec fn most_pieces(curve: Curve?) -> Int {
  if curve is some(id) { Int(id) + 1 } else { 0 }
}

spec fn shape_of_piece(piece: Piece, known: [Shape]) -> Shape {
  rest = shape_of(piece.rest, known)
  next = shape_of(piece.next, known)
  :piece(Part {
    left: if rest is :piece(part) {
      part.left + 1
    } else if next is :piece(part) {
      part.left
    } else {
      0
    },
    start: piece.start,
    end: piece.end,
    origin: piece.origin,
    constant: piece.ways.constant.value(),
    slope: piece.ways.slope,
    rest,
    next,
  })
}

// The shape counts just the empty schedule.
pub spec fn is_finished(shape: Shape, gap: Int, end: Int) -> Bool {
  shapes.is_sound(shape, gap)
    and shape is :piece(part)
    and part.left == 0
    and part.start == end
    and part.end == end + gap
}

// The shape counts the same schedules as `base`, and starts by `start`.
pub spec fn is_padded(shape: Shape, base: Shape, gap: Int, start: Int) -> Bool {
  is_extension(shape, base, :zero, gap, start, start)
}

// The shape counts the schedules of `base`, and those with a first prompt from `start` up to `end`
// that goes on with one of `rest`'s.
pub spec fn is_extension(
  shape: Shape,
  base: Shape,
  rest: Shape,
  gap: Int,
  start: Int,
  end: Int,
) -> Bool {
  shapes.is_sound(shape, gap)
    and (if base is :piece(was) {
      shape is :piece(now)
        and now.start == min(start, was.start)
        and now.left == was.left
        and (now.left > 0 or now.end == was.end)
    } else if shape is :piece(now) {
      start < end
        and now.start == start
        and rest is :piece(after)
        and now.left == after.left + 1
        and now.left > 0
    } else {
      true
    })
    and every schedule: Schedule {
      shapes.holds(shape, gap, schedule.times)
        == (shapes.holds(base, gap, schedule.times)
          or starts_in(rest, gap, start, end, schedule.times))
    }
}

pub spec fn starts_in(rest: Shape, gap: Int, start: Int, end: Int, times: [Int]) -> Bool {
  times.size > 0
    and start <= times[0] < end
    and shapes.starts_from(times[1..], times[0] + gap)
    and shapes.holds(rest, gap, times[1..])
}

// What `extend_open` needs of its curves.
pub spec fn can_extend(base: Shape, rest: Shape, gap: Int, start: Int, end: Int) -> Bool {
  shapes.is_sound(base, gap)
    and (if base is :piece(was) { end <= was.start <= max(start, end) })
    and if start < end and rest is :piece(after) {
      shapes.is_sound(rest, gap)
        and after.start <= start + gap
        and (after.left > 0 or after.end >= end + gap)
        and if base is :piece(was) { was.left == after.left + 1 }
    }
}
