// Builds the curve that counts a layout's schedules, one stretch at a time.
//
// A forward pass finds the states that a schedule can reach in each stretch. A backward pass then
// gives each of them a curve, from its two choices: place a prompt, or move to the next stretch.

import ./curves { Curve, Curves, Time }
import ./layout { Layout }

// What the rest of a schedule still has to do.
data State { left: Int }

fn State.after_prompt(self) -> State? {
  if @left == 0 { none } else { State { left: @left - 1 } }
}

// Returns the curve for schedules of `count` prompts, or none if there aren't any.
pub fn build(edit curves: Curves, layout: Layout, count: Int) -> Curve? {
  first = State { left: count }
  reached = reachable_states(layout, first)

  var ahead = Map<State, Curve>()
  ahead[State { left: 0 }] = curves.finished(layout.stretches.last()?.end else 0)

  for at, stretch in reverse layout.stretches {
    var here = Map<State, Curve>()

    // A prompt leads to a state with fewer left, so those are built first.
    for entry in reached[at].entry_list().sorted_by(entry => entry.key.left) {
      state = entry.key
      earliest = entry.value
      moved_on = ahead.get(state)
      rest = if state.after_prompt() is some(next) { here.get(next) } else { none }
      open = curves.extend_open(moved_on, max(earliest, stretch.start), stretch.end, rest)
      if curves.extend_closed(open, earliest) is some(curve) { here[state] = curve }
    }

    ahead = here
  }

  ahead.get(first)
}

// For each stretch, returns the states that can be reached by its end, and the earliest time from
// which each one's curve is needed.
fn reachable_states(layout: Layout, first: State) -> List<Map<State, Time>> {
  var reached = List<Map<State, Time>>(), arriving = List<(State, Time)>()
  if layout.stretches.first() is some(stretch) { arriving.push((first, stretch.start)) }

  for stretch in layout.stretches {
    var here = Map<State, Time>()
    for (arrival, arrival_time) in arriving {
      var state = arrival, earliest = arrival_time

      // If a state was already reached as early, then so was everything that follows from it.
      while not (here.get(state) is some(known) and known <= earliest) {
        here[state] = earliest
        if earliest >= stretch.end { break }
        state = state.after_prompt() else break
        earliest = max(earliest, stretch.start) + layout.gap
      }
    }

    arriving = here.map((state, earliest) => (state, max(earliest, stretch.end)))
    reached.push(here)
  }

  reached
}
