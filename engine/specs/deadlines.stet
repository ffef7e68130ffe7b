// Says which deadlines a limit on silence calls for.

part of deadlines

pub spec fn is_for_first_prompt(deadline: Time?, layout: Layout) -> Bool {
  longest = layout.longest_silence else return deadline is none
  left = layout.all_ticks - longest
  if deadline is some(time) { is_tick_with(layout.stretches, left, time) } else { left <= 0 }
}

pub spec fn are_after_prompt_in(deadlines: [Deadline], layout: Layout, at: Int) -> Bool {
  0 <= at < layout.stretches.size
    and are_shortest_first(deadlines)
    and (every each in deadlines {
      each.end + each.wait <= layout.stretches[layout.stretches.size - 1].end
    })
    and every time in layout.stretches[at].start..layout.stretches[at].end {
      are_right_at(deadlines, layout, time)
    }
}

// The tick is open, and this many are left from it on.
spec fn is_tick_with(stretches: [Span], left: Int, time: Int) -> Bool {
  is_covered(stretches, time) and ticks_from(stretches, time) == left
}

spec fn is_stretch_with(layout: Layout, left: Int, at: Int) -> Bool {
  0 <= at <= layout.stretches.size
    and (at == 0 or layout.ticks_left[at] >= left)
    and (at == layout.stretches.size or layout.ticks_left[at + 1] < left)
}

// The deadline that follows a prompt at this time is the tick where the limit is reached.
spec fn are_right_at(deadlines: [Deadline], layout: Layout, time: Int) -> Bool {
  opaque
  longest = layout.longest_silence else return deadlines.size == 0
  left = ticks_from(layout.stretches, time) - longest
  if deadlines.first_where(each => time < each.end) is some(deadline) {
    is_tick_with(layout.stretches, left, time + deadline.wait)
  } else {
    left <= 0
  }
}
