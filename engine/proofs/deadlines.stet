// Lemmas which show that a prompt meets its deadline just when the silence before it keeps the
// limit.

part of deadlines

proof fn lists_each_deadline(
  found: [Deadline],
  layout: Layout,
  at: Int,
  longest: Int,
  first: Int,
  last: Int,
) {
  spec stretches = layout.stretches

  require 0 <= at < stretches.size, layout.longest_silence is some(limit) and limit == longest
  require is_stretch_with(layout, layout.ticks_left[at] - longest, first)
  require is_stretch_with(layout, layout.ticks_left[at + 1] + 1 - longest, last)
  require found.size == min(last + 1, stretches.size) - first
  require every i, deadline in found {
    deadline.wait == longest + closed_from(stretches, at) - closed_from(stretches, first + i)
      and deadline.end == stretches[first + i].end - deadline.wait
  }

  claim are_after_prompt_in(found, layout, at)

  prove every j in 0..found.size {
    every i in 0..j { found[i].wait <= found[j].wait }
  } by {
    // A later stretch has more closed time before it.
    later_has_less(layout, first + i, first + j)
  }

  ticks_in_stretch(stretches, at, stretches[at].start)
  prove every i, deadline in found {
    deadline.end
      == stretches[at].end + layout.ticks_left[at + 1] - layout.ticks_left[first + i + 1] - longest
  } by {
    ticks_in_stretch(stretches, first + i, stretches[first + i].start)
  }

  prove every time in stretches[at].start..stretches[at].end {
    are_right_at(found, layout, time)
  } by {
    ticks_in_stretch(stretches, at, time)
    left = ticks_from(stretches, time) - longest
    if found.find_where(each => time < each.end) is some(i) {
      prove layout.ticks_left[first + i] >= left > layout.ticks_left[first + i + 1]

      ticks_in_stretch(stretches, first + i, time + found[i].wait)
    }
  }
}

proof fn is_by_tick(stretches: [Span], left: Int, due: Int, times: [Int], index: Int) {
  require is_tick_with(stretches, left, due), index >= 0
  claim (ticks_at(stretches, times, index) >= left) == (index < times.size and times[index] <= due)

  time = if index < times.size { times[index] } else { Int.max_value() }
  ticks_run_down(stretches, min(time, due), max(time, due))
}

pub proof fn first_is_in_time(deadline: Time?, layout: Layout, times: [Int]) {
  require is_for_first_prompt(deadline, layout)
  claim layout.begins_in_time(times)
    == if deadline is some(due) { not shapes.starts_from(times, due + 1) } else { true }
}

pub proof fn next_is_in_time(deadlines: [Deadline], layout: Layout, at: Int, times: [Int]) {
  require are_after_prompt_in(deadlines, layout, at)
  require times.size > 0, layout.stretches[at].start <= times[0] < layout.stretches[at].end
  require shapes.starts_from(times[1..], times[0] + layout.gap)
  claim layout.goes_on_in_time(times)
    == (shapes.is_in_reach(reach_at(deadlines, layout.gap, times[0]), times)
      and layout.goes_on_in_time(times[1..]))

  time = times[0]
  if layout.longest_silence is some(longest) {
    // The silences are the one after the first prompt, and then those of the rest.
    silences_go_on(layout, longest, times)
    if deadlines.first_where(each => time < each.end) is some(deadline) {
      is_by_tick(
        layout.stretches,
        ticks_from(layout.stretches, time) - longest,
        time + deadline.wait,
        times,
        1,
      )
    }
  }
}

proof fn silences_go_on(layout: Layout, longest: Int, times: [Int]) {
  require times.size > 0, layout.longest_silence is some(limit) and limit == longest
  claim layout.goes_on_in_time(times)
    == (silence_after(layout.stretches, times, 0) <= longest and layout.goes_on_in_time(times[1..]))
}
