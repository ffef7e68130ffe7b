// Finds the schedule that has a given number, among those that a curve counts.

part of curves

// Returns the schedule of `count` prompts that has `later` others after it in dictionary order.
pub fn Curves.schedule(self, curve: Curve, count: Int, take later: Integer) -> List<Int> {
  spec whole = shape_of(curve, @shapes)
  spec wanted = (old later).value()
  spec is_possible = shapes.is_sound(whole, @gap)
    and whole is :piece(first)
    and first.left == count
    and 0 <= wanted < shapes.total(whole)
  claim if is_possible {
    shapes.holds(whole, @gap, result) and shapes.later_than(whole, result) == wanted
  }

  spec search = Search { whole, gap: @gap, count, wanted }
  var times = List<Int>(), at = curve, skip = later
  for _placed in 0..count {
    // The times so far begin the schedule that's wanted, and `at` and `skip` give the rest of it.
    invariant if is_possible {
      times.size == _placed and is_search(search, times, skip.value(), shape_of(at, @shapes))
    }

    // The next prompt is at the last time that has more ways than there are to skip.
    piece = @last_piece_above(at, skip)
    (time, ways_after) = @last_time_above(piece, skip)
    proof if is_possible {
      search_finds_piece(search, times, skip.value(), shape_of(at, @shapes))
      search_finds_prompt(search, times, skip.value(), shape_of(piece, @shapes), time)
    }

    times.push(Int(time))
    (at, skip) = @go_on_from(piece, time, skip, ways_after)
  }

  proof if is_possible {
    search_ends(search, times, skip.value(), shape_of(at, @shapes))
  }

  times
}

// Follows a curve to its last piece that starts with more than `skip` ways.
fn Curves.last_piece_above(self, curve: Curve, skip: Integer) -> Curve {
  spec wanted = tail_above(shape_of(curve, @shapes), skip.value())
  claim shape_of(result, @shapes) == wanted

  var at = curve
  while @pieces[at].next is some(next) and @pieces[next].ways_at_start.compare(skip) > 0 {
    decreases Int(at)
    invariant tail_above(shape_of(at, @shapes), skip.value()) == wanted

    at = next
  }

  at
}

// Bisects that piece for its last time with more than `skip` ways. Returns the time, and the ways
// from the tick after it.
fn Curves.last_time_above(self, at: Curve, skip: Integer) -> (Time, Integer) {
  spec shape = shape_of(at, @shapes)
  spec is_possible = falls_to(shape, @gap, skip.value())
  claim if is_possible {
    falls_between(shape, skip.value(), result.0, result.0 + 1)
      and result.1.value() == shapes.ways(shape, result.0 + 1)
  }

  piece = @pieces[at]
  var low = piece.start, high = piece.end, ways_at_high = @total(piece.next)
  while high - low > 1 {
    invariant if is_possible {
      falls_between(shape, skip.value(), low, high)
        and ways_at_high.value() == shapes.ways(shape, high)
    }

    middle = low + (high - low) / 2
    ways = piece.ways_at(middle)
    if ways.compare(skip) > 0 { low = middle } else { (high, ways_at_high) = (middle, ways) }
  }

  (low, ways_at_high)
}

// Returns the curve that a prompt at this time leads to, and how many of its ways to skip.
fn Curves.go_on_from(
  self,
  at: Curve,
  time: Time,
  skip: Integer,
  ways_after: Integer,
) -> (Curve, Integer) {
  spec shape = shape_of(at, @shapes)
  claim if shapes.is_sound(shape, @gap)
      and shape is :piece(part)
      and part.left > 0
      and part.start <= time < part.end
      and ways_after.value() == shapes.ways(shape, time + 1) {
    shape_of(result.0, @shapes) == part.rest
      and result.1.value() == skip_in_rest(part, time, skip.value())
  } by {
    if shape is :piece(part) { shapes.ways_add_up(part, @gap, time) }
  }

  piece = @pieces[at]
  rest = piece.rest else panic("a curve only falls where a prompt can go")
  if piece.reach is none { return (rest, skip.sub(ways_after)) }

  // The ways to go on are the first of those in `rest`. Any others miss the deadline.
  (rest, skip.sub(piece.ways_at(time)).add(@pieces[rest].ways_at(time + @gap)))
}
