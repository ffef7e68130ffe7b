// Says what the backward pass builds: for each state, the curve of its schedules.

part of counting

// From `earliest` on, the shape counts just the ways to finish from this state.
spec fn is_curve_for(shape: Shape, layout: Layout, at: Int, state: State?, earliest: Int) -> Bool {
  shapes.is_sound(shape, layout.gap)
    and (if shape is :piece(part) {
      state is some(known)
        and part.left == known.left
        and turn_of(layout.stretches, at) <= part.start <= earliest
        and (part.left > 0
          or part.end == turn_of(layout.stretches, layout.stretches.size) + layout.gap)
    })
    and every schedule: Schedule {
      if shapes.starts_from(schedule.times, earliest) {
        shapes.holds(shape, layout.gap, schedule.times)
          == finishes(layout, at, state, schedule.times)
      }
    }
}

// Each curve that has been built is right, from the time at which its state is reached.
spec fn are_right(
  built: Map<State, Curve>,
  known: [Shape],
  layout: Layout,
  at: Int,
  reached: Map<State, Time>,
) -> Bool {
  every state, curve in built {
    is_known(curve, known)
      and reached.get(state) is some(earliest)
      and is_curve_for(shape_of(curve, known), layout, at, state, earliest)
  }
}

// The state has a curve, or else there's no way to finish from it.
spec fn is_built(
  built: Map<State, Curve>,
  layout: Layout,
  at: Int,
  state: State,
  earliest: Int,
) -> Bool {
  built.has(state) or is_curve_for(:zero, layout, at, state, earliest)
}

// Each state that's reached in the stretch `at` has its curve. After the last stretch, only a
// complete schedule has one.
spec fn is_ahead(
  built: Map<State, Curve>,
  known: [Shape],
  layout: Layout,
  at: Int,
  reached: [Map<State, Time>],
) -> Bool {
  if 0 <= at < reached.size {
    are_right(built, known, layout, at, reached[at])
      and every state, earliest in reached[at] { is_built(built, layout, at, state, earliest) }
  } else {
    built.has(State { left: 0, budgets: [] }) and every state, curve in built {
      state.left == 0
        and is_known(curve, known)
        and is_finished(shape_of(curve, known), layout.gap, turn_of(layout.stretches, at))
    }
  }
}

spec fn curve_in(built: Map<State, Curve>, state: State?) -> Curve? {
  if state is some(known) { built.get(known) } else { none }
}

// A state's two choices, the curves that they lead to, and the deadlines after a prompt.
spec data Choices { moved: State?, base: Shape, prompted: State?, rest: Shape, due: List<Deadline> }

spec fn are_choices(
  choices: Choices,
  layout: Layout,
  starting: [List<Budget>],
  at: Int,
  state: State,
  earliest: Int,
) -> Bool {
  0 <= at < layout.stretches.size
    and are_starting(starting, layout)
    and can_be_in(layout, at, state, earliest)
    and follows_move(state, at + 1, starting[at + 1], choices.moved)
    and follows_prompt(state, choices.prompted)
    and deadlines.are_after_prompt_in(choices.due, layout, at)
    and is_curve_for(
      choices.base,
      layout,
      at + 1,
      choices.moved,
      max(earliest, layout.stretches[at].end),
    )
    and if earliest < layout.stretches[at].end {
      is_curve_for(
        choices.rest,
        layout,
        at,
        choices.prompted,
        max(earliest, layout.stretches[at].start) + layout.gap,
      )
    }
}

// The shape counts just the layout's schedules of `count` new prompts, and some that begin too
// late.
pub spec fn counts_schedules(shape: Shape, layout: Layout, count: Int) -> Bool {
  shapes.is_sound(shape, layout.gap)
    and (if shape is :piece(part) {
      part.left == count and every stretch in layout.stretches {
        part.start <= stretch.start and (count > 0 or stretch.end < part.end)
      }
    })
    and every schedule: Schedule {
      (shapes.holds(shape, layout.gap, schedule.times) and layout.begins_in_time(schedule.times))
        == (schedule.times.size == count and layout.allows(schedule.times))
    }
}

// The forward pass has found this stretch's states, and the next stretch has its curves.
spec fn Turn.is_ready(self, known: [Shape]) -> Bool {
  @at < @layout.stretches.size
    and @reached.size == @layout.stretches.size
    and are_starting(@starting, @layout)
    and is_complete(@layout, @at, @reached[@at])
    and (@at + 1 == @reached.size
      or leads_into(@layout, @starting, @at, @reached[@at], @reached[@at + 1]))
    and deadlines.are_after_prompt_in(@due, @layout, @at)
    and is_ahead(@ahead, known, @layout, @at + 1, @reached)
}

// The turn is ready, and the curves that it has built so far are right.
spec fn Turn.has_curves(self, here: Map<State, Curve>, known: [Shape]) -> Bool {
  @is_ready(known) and are_right(here, known, @layout, @at, @reached[@at])
}

// The state is reached in this stretch, and those with fewer left have been built.
spec fn Turn.is_next(self, state: State, earliest: Time, here: Map<State, Curve>) -> Bool {
  @at < @reached.size
    and @reached[@at].get(state) == earliest
    and every other, time in @reached[@at] {
      if other.left < state.left { is_built(here, @layout, @at, other, time) }
    }
}

spec fn Turn.choices(
  self,
  moved: State?,
  prompted: State?,
  here: Map<State, Curve>,
  known: [Shape],
) -> Choices {
  base = shape_of(curve_in(@ahead, moved), known)
  rest = shape_of(curve_in(here, prompted), known)
  Choices { moved, base, prompted, rest, due: @due }
}
