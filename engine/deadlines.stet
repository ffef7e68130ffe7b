// Turns the limit on silence, which is in open ticks, into deadlines on the clock.

part specs/deadlines, proofs/deadlines

import ../moments { Span }
import ./curves { Deadline, Time, are_shortest_first, reach_at }
import ./layout {
  Layout, closed_from, is_covered, later_has_less, silence_after, ticks_at, ticks_from,
  ticks_in_stretch, ticks_run_down,
}
import ./shapes

// Returns the last time for the first new prompt, or none if the limit doesn't call for one.
pub fn for_first_prompt(layout: Layout) -> Time? {
  proved require if layout.longest_silence is some(longest) {
    layout.all_ticks - layout.ticks_left[0] <= longest
  }

  claim is_for_first_prompt(result, layout)

  left = layout.all_ticks - try layout.longest_silence
  due = stretch_with(layout, left)
  stretch = try layout.stretches.get(due)
  time = stretch.end - (left - layout.ticks_left[due + 1])
  proof ticks_in_stretch(layout.stretches, due, stretch.start)
  proof ticks_in_stretch(layout.stretches, due, time)
  time
}

// Returns the deadlines that follow a prompt in this stretch. There's one for each stretch in which
// the silence after it can run out.
pub fn after_prompt_in(layout: Layout, at: Size) -> List<Deadline> {
  require at < layout.stretches.size
  claim are_after_prompt_in(result, layout, at)

  longest = layout.longest_silence else return []
  first = stretch_with(layout, layout.ticks_left[at] - longest)
  last = stretch_with(layout, layout.ticks_left[at + 1] + 1 - longest)
  found = List.filled_by(min(last + 1, layout.stretches.size) - first, i => {
    wait = longest + layout.closed_between(at, first + i)
    Deadline { end: layout.stretches[first + i].end - wait, wait }
  })

  proof lists_each_deadline(found, layout, at, longest, first, last)
  found
}

// Finds the stretch with the tick from which this many are left. If none are, that's one past the
// last stretch.
fn stretch_with(layout: Layout, left: i128) -> Size {
  claim is_stretch_with(layout, left, result)

  layout.ticks_left[1..].partition_point(after => after >= left)
}
