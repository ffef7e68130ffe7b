// Finds the schedule that has a given number, among those that a curve counts.

part of curves

// Returns the schedule of `count` prompts that has `later` others after it in dictionary order.
pub fn Curves.schedule(self, curve: Curve, count: Int, take later: Integer) -> List<Int> {
  spec whole = shape_of(curve, @shapes)
  spec wanted = (old later).value()
  spec is_possible = shapes.is_sound(whole, @gap)
    and whole is :piece(first)
    and first.left == count
    and 0 <= wanted < shapes.total(whole)
  claim if is_possible {
    shapes.holds(whole, @gap, result) and shapes.later_than(whole, result) == wanted
  }

  var times = List<Int>(), at = curve, skip = later
  spec var from = part_of(curve, @shapes).start
  for _placed in 0..count {
    invariant if is_possible {
      is_search(whole, @gap, count, wanted, times, skip.value(), shape_of(at, @shapes), from)
    }

    invariant times.size == _placed

    // The next prompt is at the last time that has more ways than there are to skip.
    while @pieces[at].next is some(next) and @pieces[next].ways_at_start.compare(skip) > 0 {
      decreases Int(at)
      invariant if is_possible {
        is_search(whole, @gap, count, wanted, times, skip.value(), shape_of(at, @shapes), from)
      }

      spec passed = part_of(at, @shapes)
      proof if is_possible {
        shapes.leads_to_next(whole, @gap, wanted, times, skip.value(), passed, from)
      }

      spec from = passed.end
      at = next
    }

    piece = @pieces[at]
    spec part = part_of(at, @shapes)
    spec shape = shape_of(at, @shapes)
    proof if is_possible { shapes.ways_never_rise(shape, @gap, part.start, from) }
    var low = piece.start, high = piece.end, ways_at_high = @total(piece.next)
    while high - low > 1 {
      invariant if is_possible {
        part.start <= low < high <= part.end
          and ways_at_high.value() == shapes.ways(shape, high)
          and ways_at_high.value() <= skip.value() < shapes.ways(shape, low)
      }

      middle = low + (high - low) / 2
      ways = piece.ways_at(middle)
      if ways.compare(skip) > 0 { low = middle } else { (high, ways_at_high) = (middle, ways) }
    }

    proof if is_possible {
      search_finds_prompt(whole, @gap, count, wanted, times, skip.value(), part, from, low)
    }

    spec from = low + @gap
    times.push(Int(low))
    at = piece.rest else panic("a curve only falls where a prompt can go")

    // The ways to go on are the first of those in `rest`. Any others miss the deadline.
    skip = if piece.reach is not none {
      skip.sub(piece.ways_at(low)).add(@pieces[at].ways_at(low + @gap))
    } else {
      skip.sub(ways_at_high)
    }
  }

  proof if is_possible {
    shapes.leads_on(
      whole,
      @gap,
      wanted,
      times,
      skip.value(),
      shape_of(at, @shapes),
      from,
      Schedule { times: [] },
    )
  }

  times
}
