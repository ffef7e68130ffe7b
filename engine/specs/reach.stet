// Says what the forward pass finds: each state that the backward pass will look up, early enough.

part of counting

// No state is reached in this stretch before this time, since the stretch before has had its turn.
spec fn turn_of(stretches: [Span], at: Int) -> Int {
  if 0 < at <= stretches.size {
    stretches[at - 1].end
  } else if stretches.size > 0 {
    stretches[0].start
  } else {
    0
  }
}

spec fn is_reached(here: Map<State, Time>, state: State, time: Int) -> Bool {
  here.get(state) is some(earliest) and earliest <= time
}

spec fn can_be_in(layout: Layout, at: Int, state: State, earliest: Int) -> Bool {
  are_current(state.budgets, at, layout.stretches) and earliest >= turn_of(layout.stretches, at)
}

// The stretch has each state that a prompt there can lead to.
spec fn is_complete(layout: Layout, at: Int, here: Map<State, Time>) -> Bool {
  0 <= at < layout.stretches.size and every state, earliest in here {
    stretch = layout.stretches[at]
    can_be_in(layout, at, state, earliest)
      and if earliest < stretch.end and state.after_prompt() is some(next) {
        is_reached(here, next, max(earliest, stretch.start) + layout.gap)
      }
  }
}

// The stretch after `at` has each state that moves on to it. With `is` in place of `returns`, every
// proof that needs this would have to assume that `entering` returns.
spec fn leads_into(
  layout: Layout,
  starting: [List<Budget>],
  at: Int,
  here: Map<State, Time>,
  following: Map<State, Time>,
) -> Bool {
  0 <= at < layout.stretches.size < starting.size and every state, earliest in here {
    if state.entering(at + 1, starting[at + 1]) returns some(next) {
      is_reached(following, next, max(earliest, layout.stretches[at].end))
    }
  }
}

spec fn are_reachable(
  layout: Layout,
  starting: [List<Budget>],
  first: State,
  reached: [Map<State, Time>],
) -> Bool {
  (reached.size == 0 or is_reached(reached[0], first, turn_of(layout.stretches, 0)))
    and (every at, here in reached { is_complete(layout, at, here) })
    and every at in 1..reached.size {
      leads_into(layout, starting, at - 1, reached[at - 1], reached[at])
    }
}

// The arrivals at the stretch `at` are all that come from the one before, or else the first state.
spec fn are_arriving(
  layout: Layout,
  starting: [List<Budget>],
  first: State,
  reached: [Map<State, Time>],
  arriving: [(State, Time)],
) -> Bool {
  at = reached.size
  at < layout.stretches.size < starting.size
    and (every (state, earliest) in arriving { can_be_in(layout, at, state, earliest) })
    and if at == 0 {
      arrives(arriving, first, turn_of(layout.stretches, 0))
    } else {
      every state, earliest in reached[at - 1] {
        if state.entering(at, starting[at]) is some(next) {
          arrives(arriving, next, max(earliest, layout.stretches[at - 1].end))
        }
      }
    }
}

spec fn arrives(arriving: [(State, Time)], state: State, time: Int) -> Bool {
  any arrival in arriving { arrival.0 == state and arrival.1 <= time }
}
