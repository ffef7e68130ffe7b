// Lemmas which show that the backward pass gives each state the curve of its schedules.

part of counting

proof fn ahead_has_curve(
  built: Map<State, Curve>,
  known: [Shape],
  layout: Layout,
  at: Int,
  reached: [Map<State, Time>],
  state: State?,
  earliest: Int,
) {
  require reached.size == layout.stretches.size, 0 <= at <= reached.size
  require is_ahead(built, known, layout, at, reached)
  require if state is some(next) {
    can_be_in(layout, at, next, earliest)
      and (at == reached.size or is_reached(reached[at], next, earliest))
  }

  claim is_known(curve_in(built, state), known)
  claim is_curve_for(shape_of(curve_in(built, state), known), layout, at, state, earliest)
}

proof fn ahead_stays(
  built: Map<State, Curve>,
  known: [Shape],
  more: [Shape],
  layout: Layout,
  at: Int,
  reached: [Map<State, Time>],
) {
  require is_ahead(built, known, layout, at, reached), known.is_prefix_of(more)
  claim is_ahead(built, more, layout, at, reached)
}

proof fn right_stays(
  built: Map<State, Curve>,
  known: [Shape],
  more: [Shape],
  layout: Layout,
  at: Int,
  reached: Map<State, Time>,
) {
  require are_right(built, known, layout, at, reached), known.is_prefix_of(more)
  claim are_right(built, more, layout, at, reached)
}

proof fn choices_can_extend(
  choices: Choices,
  layout: Layout,
  starting: [List<Budget>],
  at: Int,
  state: State,
  earliest: Int,
) {
  require are_choices(choices, layout, starting, at, state, earliest)

  spec stretch = layout.stretches[at]
  claim can_extend(
    choices.base,
    choices.rest,
    layout.gap,
    choices.due,
    max(earliest, stretch.start),
    stretch.end,
  )
}

proof fn choices_make_curve(
  choices: Choices,
  layout: Layout,
  starting: [List<Budget>],
  at: Int,
  state: State,
  earliest: Int,
  open: Shape,
  closed: Shape,
) {
  require are_choices(choices, layout, starting, at, state, earliest)

  spec stretch = layout.stretches[at]
  spec start = max(earliest, stretch.start)

  require is_extension(
    open, choices.base, choices.rest, layout.gap, choices.due, start, stretch.end,
  )
  require is_padded(closed, open, layout.gap, earliest)

  claim is_curve_for(closed, layout, at, state, earliest)

  prove every schedule: Schedule {
    if shapes.starts_from(schedule.times, earliest) {
      shapes.holds(open, layout.gap, schedule.times) == finishes(layout, at, state, schedule.times)
    }
  } by {
    times = schedule.times
    if shapes.starts_from(times, stretch.end) {
      passing_finishes(layout, starting, at, state, choices.moved, schedule)
    } else {
      if times[0] >= stretch.start {
        prompting_finishes(layout, at, state, choices.prompted, choices.due, times)
      }
    }
  }
}

// The schedules of the first state are those of the layout.
proof fn first_counts_all(
  shape: Shape,
  layout: Layout,
  starting: [List<Budget>],
  state: State,
  first: State?,
) {
  require are_starting(starting, layout),
    state.budgets.size == 0,
    follows_move(state, 0, starting[0], first)
  require is_curve_for(shape, layout, 0, first, turn_of(layout.stretches, 0))
  claim counts_schedules(shape, layout, state.left)
}
