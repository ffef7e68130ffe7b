// Turns the limit on silence, which is in open ticks, into deadlines on the clock.

import ./curves { Deadline, Time }
import ./layout { Layout }

// Returns the last time for the first new prompt, or none if the limit doesn't call for one.
pub fn for_first_prompt(layout: Layout) -> Time? {
  left = layout.all_ticks - try layout.longest_silence
  due = stretch_with(layout, left)
  stretch = try layout.stretches.get(due)
  stretch.end - (left - layout.ticks_left[due + 1])
}

// Returns the deadlines that follow a prompt in this stretch. There's one for each stretch in which
// the silence after it can run out.
pub fn after_prompt_in(layout: Layout, at: Size) -> List<Deadline> {
  longest = layout.longest_silence else return []
  first = stretch_with(layout, layout.ticks_left[at] - longest)
  last = stretch_with(layout, layout.ticks_left[at + 1] + 1 - longest)
  List.filled_by(min(last + 1, layout.stretches.size) - first, i => {
    wait = longest + layout.closed_between(at, first + i)
    Deadline { end: layout.stretches[first + i].end - wait, wait }
  })
}

// Finds the stretch with the tick from which this many are left. If none are, that's one past the
// last stretch.
fn stretch_with(layout: Layout, left: i128) -> Size {
  layout.ticks_left[1..].partition_point(after => after >= left)
}
