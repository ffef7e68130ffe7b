// Lemmas which show that the backward pass gives each state the curve of its schedules.

part of counting

proof fn ahead_has_curve(
  built: Map<State, Curve>,
  known: [Shape],
  layout: Layout,
  at: Int,
  reached: [Map<State, Time>],
  state: State?,
  earliest: Int,
) {
  require reached.size == layout.stretches.size, 0 <= at <= reached.size
  require is_ahead(built, known, layout, at, reached)
  require if state is some(next) {
    can_be_in(layout, at, next, earliest)
      and (at == reached.size or is_reached(reached[at], next, earliest))
  }

  claim is_known(curve_in(built, state), known)
  claim is_curve_for(shape_of(curve_in(built, state), known), layout, at, state, earliest)
}

// Both choices lead to a curve that's already built.
proof fn choices_are_built(
  turn: Turn,
  choices: Choices,
  state: State,
  earliest: Time,
  here: Map<State, Curve>,
  known: [Shape],
) {
  spec (layout, starting, at) = (turn.layout, turn.starting, turn.at)

  require turn.has_curves(here, known), turn.is_next(state, earliest, here)
  require state.entering(at + 1, starting[at + 1]) returns _
  require choices.moved == state.entering(at + 1, starting[at + 1])
  require choices.prompted == state.after_prompt()
  require choices == turn.choices(choices.moved, choices.prompted, here, known)

  spec stretch = layout.stretches[at]
  spec start = max(earliest, stretch.start)
  claim is_known(curve_in(turn.ahead, choices.moved), known)
    and is_known(curve_in(here, choices.prompted), known)
  claim are_choices(choices, layout, starting, at, state, earliest)
  claim can_extend(choices.base, choices.rest, layout.gap, choices.due, start, stretch.end)

  prove can_be_in(layout, at, state, earliest)
  arrival = max(earliest, stretch.end)
  ahead_has_curve(turn.ahead, known, layout, at + 1, turn.reached, choices.moved, arrival)
  if earliest < stretch.end and choices.prompted is some(next) {
    prove is_reached(turn.reached[at], next, start + layout.gap)
    prove is_curve_for(choices.rest, layout, at, next, start + layout.gap)
  }
}

proof fn choices_make_curve(
  choices: Choices,
  layout: Layout,
  starting: [List<Budget>],
  at: Int,
  state: State,
  earliest: Int,
  open: Shape,
  closed: Shape,
) {
  require are_choices(choices, layout, starting, at, state, earliest)

  spec stretch = layout.stretches[at]
  spec start = max(earliest, stretch.start)

  require is_extension(
    open, choices.base, choices.rest, layout.gap, choices.due, start, stretch.end,
  )
  require is_padded(closed, open, layout.gap, earliest)

  claim is_curve_for(closed, layout, at, state, earliest)

  prove every schedule: Schedule {
    if shapes.starts_from(schedule.times, earliest) {
      shapes.holds(open, layout.gap, schedule.times) == finishes(layout, at, state, schedule.times)
    }
  } by {
    times = schedule.times
    if shapes.starts_from(times, stretch.end) {
      passing_finishes(layout, starting, at, state, choices.moved, schedule)
    } else {
      if times[0] >= stretch.start {
        prompting_finishes(layout, at, state, choices.prompted, choices.due, times)
      }
    }
  }
}

// The schedules of the first state are those of the layout.
proof fn first_counts_all(
  shape: Shape,
  layout: Layout,
  starting: [List<Budget>],
  state: State,
  first: State?,
) {
  require are_starting(starting, layout),
    state.budgets.size == 0,
    follows_move(state, 0, starting[0], first)
  require is_curve_for(shape, layout, 0, first, turn_of(layout.stretches, 0))
  claim counts_schedules(shape, layout, state.left)
}
