// Builds the curve that counts a layout's schedules, one stretch at a time.
//
// A forward pass finds the states that a schedule can reach in each stretch. A backward pass then
// gives each of them a curve, from its two choices: place a prompt, or move to the next stretch.

part specs/states, specs/reach, specs/build, proofs/choices, proofs/build

import ../moments { Count, Span }
import ./curves {
  Curve, Curves, Deadline, Time, can_extend, is_extension, is_finished, is_known, is_padded,
  reach_at, shape_of,
}
import ./deadlines
import ./layout { Layout, Budget, are_in_order, are_placed, count_before, is_covered, keeps_budget }
import ./rules { Schedule }
import ./shapes { Shape }

// What the rest of a schedule still has to do. The budgets are those that cover the current
// stretch, less the prompts that they've had so far.
type State { left: Count, budgets: List<Budget> }
  // Budgets that end together bound the same prompts. If a state kept them apart, or kept where
  // each began, there would be a state for every way that the past could have gone.
  claim are_merged(@budgets)

// Returns none if the budgets are out of reach. A budget that can no longer be broken is dropped,
// so that states with the same future are equal, and share a curve.
fn State.of_budgets(left: Count, budgets: [Budget]) -> State? {
  proved require are_merged(budgets)
  claim if result is some(state) { state.left == left and has_ends_of(state.budgets, budgets) }
  claim every stretches: List<Span> {
    every schedule: Schedule {
      is_kept(result, stretches, schedule.times)
        == keeps(stretches, left, budgets, 0, schedule.times)
    }
  }

  if budgets.any(budget => budget.at_least > left) { return none }
  binding = budgets.filter(budget => budget.at_least > 0 or budget.at_most < left)
  State {
    left,
    budgets: binding.map(budget => Budget { ..budget, at_most: min(budget.at_most, left) }),
  }
}

fn State.after_prompt(self) -> State? {
  claim follows_prompt(self, result)

  if @left == 0 or @budgets.any(budget => budget.at_most == 0) { return none }
  State.of_budgets(@left - 1, @budgets.map(budget => {
    Budget { ..budget, at_least: max(budget.at_least - 1, 0), at_most: budget.at_most - 1 }
  }))
}

// Returns the state on entering a stretch, or none if a budget ends there without its minimum.
fn State.entering(self, stretch: Size, starting: [Budget]) -> State? {
  claim follows_move(self, stretch, starting, result)

  budgets = @budgets + starting
  if budgets.any(budget => budget.end == stretch and budget.at_least > 0) { return none }
  State.of_budgets(@left, merged(budgets.filter(budget => budget.end > stretch), stretch))
}

// Makes one budget out of those that end together. Each then covers the stretches from `first` on.
fn merged(budgets: [Budget], first: Size) -> List<Budget> {
  claim are_merged(result) and has_ends_of(result, budgets)
  claim are_as_strict(result, budgets) and are_as_strict(budgets, result)

  by_end = budgets.sorted_by(budget => budget.end)
  var found = List<Budget>()
  for _done, budget in by_end {
    invariant are_merged(found) and every kept in found {
      kept.first == first and every i in _done..by_end.size { kept.end <= by_end[i].end }
    }

    invariant are_as_strict(found, by_end[.._done]) and are_as_strict(budgets, found)

    if found.last() is some(last) and last.end == budget.end {
      at_least = max(last.at_least, budget.at_least)
      at_most = min(last.at_most, budget.at_most)
      found[found.size - 1] = Budget { ..last, at_least, at_most }
    } else {
      found.push(Budget { ..budget, first })
    }
  }

  found
}

// Returns the curve for placing `count` more prompts, or none if there aren't any.
pub fn build(edit curves: Curves, layout: Layout, count: Count) -> Curve? {
  proved require curves.gap == layout.gap
  claim curves.gap == layout.gap and is_known(result, curves.shapes)
  claim counts_schedules(shape_of(result, curves.shapes), layout, count)

  starting = budgets_by_start(layout)
  spec empty = State { left: count, budgets: [] }
  proof if empty.entering(0, starting[0]) is none {
    first_counts_all(:zero, layout, starting, empty, none)
  }

  first = try State { left: count, budgets: [] }.entering(0, starting[0])
  reached = reachable_states(layout, starting, first)

  var ahead = Map<State, Curve>()
  ahead[State { left: 0, budgets: [] }] = curves.finished(layout.stretches.last()?.end else 0)

  for at in reverse 0..layout.stretches.size {
    invariant curves.gap == layout.gap and is_ahead(ahead, curves.shapes, layout, at, reached)

    due = deadlines.after_prompt_in(layout, at)
    ahead = Turn { layout, starting, reached, at, due, ahead }.build_states(edit curves)
  }

  proof {
    known = curves.shapes
    ahead_has_curve(ahead, known, layout, 0, reached, first, turn_of(layout.stretches, 0))
    first_counts_all(shape_of(ahead.get(first), known), layout, starting, empty, first)
  }

  ahead.get(first)
}

// Lists the budgets that start at each stretch, and then those that start after the last.
fn budgets_by_start(layout: Layout) -> List<List<Budget>> {
  claim are_starting(result, layout)

  var starting = List.filled(layout.stretches.size + 1, List<Budget>())
  for budget in layout.budgets { starting[budget.first].push(budget) }

  starting
}

// What the backward pass has when it comes to the stretch `at`.
type Turn {
  layout: read Layout,
  starting: [List<Budget>],
  reached: [Map<State, Time>],
  at: Size,
  // The deadlines that follow a prompt in this stretch.
  due: List<Deadline>,
  // The curves of the states in the next stretch.
  ahead: Map<State, Curve>,
}

// Returns the curve of each state in the stretch that has a way to finish.
fn Turn.build_states(self, edit curves: Curves) -> Map<State, Curve> {
  proved require curves.gap == @layout.gap, @is_ready(curves.shapes)
  claim curves.gap == @layout.gap and is_ahead(result, curves.shapes, @layout, @at, @reached)

  var here = Map<State, Curve>()
  entries = fewest_left_first(@reached[@at])
  for _done, entry in entries {
    invariant curves.gap == @layout.gap and @has_curves(here, curves.shapes)
    invariant every i in 0.._done {
      is_built(here, @layout, @at, entries[i].key, entries[i].value)
    }

    built = @build_state(edit curves, entry.key, entry.value, here)
    if built is some(curve) { here[entry.key] = curve }
  }

  here
}

// A prompt leads to a state with fewer left, so those have to be built first.
fn fewest_left_first(reached: Map<State, Time>) -> List<MapEntry<State, Time>> {
  claim every entry in result { reached.get(entry.key) == entry.value }
  claim every state, earliest in reached {
    any entry in result { entry.key == state and entry.value == earliest }
  }

  claim every j in 0..result.size {
    every i in 0..j { result[i].key.left <= result[j].key.left }
  }

  reached.entry_list().sorted_by(entry => entry.key.left)
}

// Builds a state's curve from `earliest` on, out of the curves that its two choices lead to.
fn Turn.build_state(
  self,
  edit curves: Curves,
  state: State,
  earliest: Time,
  here: Map<State, Curve>,
) -> Curve? {
  proved require curves.gap == @layout.gap, @has_curves(here, curves.shapes)
  proved require @is_next(state, earliest, here)
  claim curves.gap == @layout.gap and (old curves.shapes).is_prefix_of(curves.shapes)
  claim is_known(result, curves.shapes)
  claim is_curve_for(shape_of(result, curves.shapes), @layout, @at, state, earliest)

  stretch = @layout.stretches[@at]
  moved = state.entering(@at + 1, @starting[@at + 1])
  prompted = state.after_prompt()
  spec choices = @choices(moved, prompted, here, curves.shapes)
  proof choices_are_built(self, choices, state, earliest, here, curves.shapes)

  (moved_on, rest) = (curve_of(moved, @ahead), curve_of(prompted, here))
  open = curves.extend_open(moved_on, max(earliest, stretch.start), stretch.end, rest, @due)
  closed = curves.extend_closed(open, earliest)
  proof {
    (opened, built) = (shape_of(open, curves.shapes), shape_of(closed, curves.shapes))
    choices_make_curve(choices, @layout, @starting, @at, state, earliest, opened, built)
  }

  closed
}

fn curve_of(state: State?, built: Map<State, Curve>) -> Curve? { try built.get(try state) }

// For each stretch, returns the states that can be reached by its end, and the earliest time from
// which each one's curve is needed.
fn reachable_states(
  layout: Layout,
  starting: [List<Budget>],
  first: State,
) -> List<Map<State, Time>> {
  proved require are_starting(starting, layout), are_current(first.budgets, 0, layout.stretches)
  claim result.size == layout.stretches.size and are_reachable(layout, starting, first, result)

  var reached = List<Map<State, Time>>(), arriving = List<(State, Time)>()
  if layout.stretches.first() is some(stretch) { arriving.push((first, stretch.start)) }

  for at, stretch in layout.stretches {
    invariant reached.size == at and are_reachable(layout, starting, first, reached)
    invariant at == layout.stretches.size
      or are_arriving(layout, starting, first, reached, arriving)

    var here = Map<State, Time>()
    for _done, (arrival, arrival_time) in arriving {
      invariant is_complete(layout, at, here)
      invariant every i in 0.._done { is_reached(here, arriving[i].0, arriving[i].1) }

      var state = arrival, earliest = arrival_time

      // If a state was already reached as early, then so was everything that follows from it.
      while not (here.get(state) is some(known) and known <= earliest) {
        invariant can_be_in(layout, at, state, earliest)
        invariant every i in 0.._done { is_reached(here, arriving[i].0, arriving[i].1) }
        invariant is_reached(here, arrival, arrival_time)
          or (state == arrival and earliest == arrival_time)
        invariant every known, time in here {
          can_be_in(layout, at, known, time)
            and if time < stretch.end and known.after_prompt() is some(next) {
              wanted = max(time, stretch.start) + layout.gap
              is_reached(here, next, wanted) or (next == state and earliest <= wanted)
            }
        }

        here[state] = earliest
        if earliest >= stretch.end { break }
        state = state.after_prompt() else break
        earliest = max(earliest, stretch.start) + layout.gap
      }
    }

    prove every state, _ in here {
      if state.entering(at + 1, starting[at + 1]) is some(next) {
        are_current(next.budgets, at + 1, layout.stretches)
      }
    } by {
      if state.entering(at + 1, starting[at + 1]) is some(next) {
        moving_stays_current(layout, starting, at + 1, state, next)
      }
    }

    arriving = here.filter_map((state, earliest) => {
      (try state.entering(at + 1, starting[at + 1]), max(earliest, stretch.end))
    })

    prove every (state, earliest) in arriving { can_be_in(layout, at + 1, state, earliest) }
    reached.push(here)
  }

  reached
}
