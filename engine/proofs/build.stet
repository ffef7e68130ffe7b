// Lemmas which show that the backward pass gives each state the curve of its schedules.

part of counting

// From `earliest` on, the shape counts just the ways to finish from this state.
spec fn is_curve_for(shape: Shape, layout: Layout, at: Int, state: State?, earliest: Int) -> Bool {
  shapes.is_sound(shape, layout.gap)
    and (if shape is :piece(part) {
      state is some(known)
        and part.left == known.left
        and turn_of(layout.stretches, at) <= part.start <= earliest
        and (part.left > 0
          or part.end == turn_of(layout.stretches, layout.stretches.size) + layout.gap)
    })
    and every schedule: Schedule {
      if shapes.starts_from(schedule.times, earliest) {
        shapes.holds(shape, layout.gap, schedule.times)
          == finishes(layout, at, state, schedule.times)
      }
    }
}

// Each curve that has been built is right, from the time at which its state is reached.
spec fn are_right(
  built: Map<State, Curve>,
  known: [Shape],
  layout: Layout,
  at: Int,
  reached: Map<State, Time>,
) -> Bool {
  every state, curve in built {
    is_known(curve, known)
      and reached.get(state) is some(earliest)
      and is_curve_for(shape_of(curve, known), layout, at, state, earliest)
  }
}

// The state has a curve, or else there's no way to finish from it.
spec fn is_built(
  built: Map<State, Curve>,
  layout: Layout,
  at: Int,
  state: State,
  earliest: Int,
) -> Bool {
  built.has(state) or is_curve_for(:zero, layout, at, state, earliest)
}

// Each state that's reached in the stretch `at` has its curve. After the last stretch, only a
// complete schedule has one.
spec fn is_ahead(
  built: Map<State, Curve>,
  known: [Shape],
  layout: Layout,
  at: Int,
  reached: [Map<State, Time>],
) -> Bool {
  if 0 <= at < reached.size {
    are_right(built, known, layout, at, reached[at])
      and every state, earliest in reached[at] { is_built(built, layout, at, state, earliest) }
  } else {
    built.has(State { left: 0, budgets: [] }) and every state, curve in built {
      state.left == 0
        and is_known(curve, known)
        and is_finished(shape_of(curve, known), layout.gap, turn_of(layout.stretches, at))
    }
  }
}

spec fn curve_in(built: Map<State, Curve>, state: State?) -> Curve? {
  if state is some(known) { built.get(known) } else { none }
}

proof fn ahead_has_curve(
  built: Map<State, Curve>,
  known: [Shape],
  layout: Layout,
  at: Int,
  reached: [Map<State, Time>],
  state: State?,
  earliest: Int,
) {
  require reached.size == layout.stretches.size, 0 <= at <= reached.size
  require is_ahead(built, known, layout, at, reached)
  require if state is some(next) {
    can_be_in(layout, at, next, earliest)
      and (at == reached.size or is_reached(reached[at], next, earliest))
  }

  claim is_known(curve_in(built, state), known)
  claim is_curve_for(shape_of(curve_in(built, state), known), layout, at, state, earliest)
}

proof fn ahead_stays(
  built: Map<State, Curve>,
  known: [Shape],
  more: [Shape],
  layout: Layout,
  at: Int,
  reached: [Map<State, Time>],
) {
  require is_ahead(built, known, layout, at, reached), known.is_prefix_of(more)
  claim is_ahead(built, more, layout, at, reached)
}

proof fn right_stays(
  built: Map<State, Curve>,
  known: [Shape],
  more: [Shape],
  layout: Layout,
  at: Int,
  reached: Map<State, Time>,
) {
  require are_right(built, known, layout, at, reached), known.is_prefix_of(more)
  claim are_right(built, more, layout, at, reached)
}

// A state's two choices, the curves that they lead to, and the deadlines after a prompt.
spec data Choices { moved: State?, base: Shape, prompted: State?, rest: Shape, due: List<Deadline> }

spec fn are_choices(
  choices: Choices,
  layout: Layout,
  starting: [List<Budget>],
  at: Int,
  state: State,
  earliest: Int,
) -> Bool {
  0 <= at < layout.stretches.size
    and are_starting(starting, layout)
    and can_be_in(layout, at, state, earliest)
    and follows_move(state, at + 1, starting[at + 1], choices.moved)
    and follows_prompt(state, choices.prompted)
    and deadlines.are_after_prompt_in(choices.due, layout, at)
    and is_curve_for(
      choices.base,
      layout,
      at + 1,
      choices.moved,
      max(earliest, layout.stretches[at].end),
    )
    and if earliest < layout.stretches[at].end {
      is_curve_for(
        choices.rest,
        layout,
        at,
        choices.prompted,
        max(earliest, layout.stretches[at].start) + layout.gap,
      )
    }
}

proof fn choices_can_extend(
  choices: Choices,
  layout: Layout,
  starting: [List<Budget>],
  at: Int,
  state: State,
  earliest: Int,
) {
  require are_choices(choices, layout, starting, at, state, earliest)

  spec stretch = layout.stretches[at]
  claim can_extend(
    choices.base,
    choices.rest,
    layout.gap,
    choices.due,
    max(earliest, stretch.start),
    stretch.end,
  )
}

proof fn choices_make_curve(
  choices: Choices,
  layout: Layout,
  starting: [List<Budget>],
  at: Int,
  state: State,
  earliest: Int,
  open: Shape,
  closed: Shape,
) {
  require are_choices(choices, layout, starting, at, state, earliest)

  spec stretch = layout.stretches[at]
  spec start = max(earliest, stretch.start)

  require is_extension(
    open, choices.base, choices.rest, layout.gap, choices.due, start, stretch.end,
  )
  require is_padded(closed, open, layout.gap, earliest)

  claim is_curve_for(closed, layout, at, state, earliest)

  prove every schedule: Schedule {
    if shapes.starts_from(schedule.times, earliest) {
      shapes.holds(open, layout.gap, schedule.times) == finishes(layout, at, state, schedule.times)
    }
  } by {
    times = schedule.times
    if shapes.starts_from(times, stretch.end) {
      passing_finishes(layout, starting, at, state, choices.moved, schedule)
    } else {
      if times[0] >= stretch.start {
        prompting_finishes(layout, at, state, choices.prompted, choices.due, times)
      }
    }
  }
}

// The shape counts just the layout's schedules of `count` new prompts, and some that begin too
// late.
pub spec fn counts_schedules(shape: Shape, layout: Layout, count: Int) -> Bool {
  shapes.is_sound(shape, layout.gap)
    and (if shape is :piece(part) {
      part.left == count and every stretch in layout.stretches {
        part.start <= stretch.start and (count > 0 or stretch.end < part.end)
      }
    })
    and every schedule: Schedule {
      (shapes.holds(shape, layout.gap, schedule.times) and layout.begins_in_time(schedule.times))
        == (schedule.times.size == count and layout.allows(schedule.times))
    }
}

// The schedules of the first state are those of the layout.
proof fn first_counts_all(
  shape: Shape,
  layout: Layout,
  starting: [List<Budget>],
  state: State,
  first: State?,
) {
  require are_starting(starting, layout),
    state.budgets.size == 0,
    follows_move(state, 0, starting[0], first)
  require is_curve_for(shape, layout, 0, first, turn_of(layout.stretches, 0))
  claim counts_schedules(shape, layout, state.left)
}
