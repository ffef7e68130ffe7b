// Lemmas which show that each step of a search keeps to the schedule that's wanted.

part of curves

proof fn search_finds_piece(search: Search, times: [Int], skip: Int, shape: Shape) {
  require is_search(search, times, skip, shape)
  claim is_search(search, times, skip, tail_above(shape, skip))
  claim falls_to(tail_above(shape, skip), search.gap, skip)

  if shape is :piece(part) {
    from = earliest_in(part, search.gap, times)
    shapes.ways_never_rise(shape, search.gap, part.start, from)
    if shapes.total(part.next) > skip {
      // The schedule's next prompt isn't in this piece, so it has the same number in the next.
      shapes.leads_to_next(search.whole, search.gap, search.wanted, times, skip, part, from)
      search_finds_piece(search, times, skip, part.next)
    }
  }
}

proof fn search_finds_prompt(search: Search, times: [Int], skip: Int, shape: Shape, time: Int) {
  require is_search(search, times, skip, shape), times.size < search.count
  require falls_between(shape, skip, time, time + 1)
  claim shape is :piece(part)
    and is_search(search, times + [time], skip_in_rest(part, time, skip), part.rest)

  if shape is :piece(part) {
    gap = search.gap
    from = earliest_in(part, gap, times)
    if time < from { shapes.ways_never_rise(shape, gap, time + 1, from) }
    shapes.ways_add_up(part, gap, time)
    shapes.ways_never_rise(part.rest, gap, time + gap, time + max(part.reach else gap, gap))
    shapes.leads_to_rest(search.whole, gap, search.wanted, times, skip, part, from, time)
  }
}

proof fn search_ends(search: Search, times: [Int], skip: Int, shape: Shape) {
  require is_search(search, times, skip, shape), times.size == search.count
  claim shapes.holds(search.whole, search.gap, times)
  claim shapes.later_than(search.whole, times) == search.wanted
}
