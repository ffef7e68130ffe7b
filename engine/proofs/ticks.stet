// Lemmas about the open ticks that are left from a time on.

part of layout

pub proof fn ticks_run_down(spans: [Span], time: Int, later: Int) {
  require time <= later
  decreases later - time
  claim 0 <= ticks_from(spans, time) - ticks_from(spans, later) <= later - time
  claim if time < later and is_covered(spans, time) {
    ticks_from(spans, time) > ticks_from(spans, later)
  }

  if time < later { ticks_run_down(spans, time + 1, later) }
}

proof fn ticks_in_run(spans: [Span], start: Int, end: Int, is_open: Bool) {
  require start <= end <= Int.max_value(),
    every time in start..end { is_covered(spans, time) == is_open }
  decreases end - start
  claim ticks_from(spans, start) == ticks_from(spans, end) + if is_open { end - start } else { 0 }

  if start < end { ticks_in_run(spans, start + 1, end, is_open) }
}

pub proof fn ticks_in_stretch(spans: [Span], at: Int, time: Int) {
  require are_in_order(spans), 0 <= at < spans.size, spans[at].start <= time <= spans[at].end
  claim ticks_from(spans, time) == spans[at].end - time + ticks_from(spans, start_of(spans, at + 1))
  claim ticks_from(spans, time) == ticks_from(spans, spans[at].start) - (time - spans[at].start)

  ticks_in_run(spans, spans[at].start, time, true)
}

// A later stretch has less time left, both open and closed.
pub proof fn later_has_less(layout: Layout, at: Int, later: Int) {
  require 0 <= at <= later <= layout.stretches.size
  claim layout.ticks_left[later] <= layout.ticks_left[at]
  claim closed_from(layout.stretches, later) <= closed_from(layout.stretches, at)
}

proof fn ticks_are_open(spans: [Span], plan: Plan, start: Int, end: Int) {
  require start <= end <= Int.max_value()
  require every time in start..end { is_covered(spans, time) == rules.is_open(plan, time) }
  decreases end - start
  claim ticks_from(spans, start) - ticks_from(spans, end) == rules.open_ticks(plan, start, end)

  if start < end { ticks_are_open(spans, plan, start + 1, end) }
}

// `silent` is the open time since the current silence began, and the stretches are part of it.
proof fn silence_covers_stretches(silent: [Span], stretches: [Span], plan: Plan, since: Int) {
  require are_in_order(silent), Int.min_value() <= since <= Int.max_value()
  require every time: Int {
    is_covered(silent, time) == (rules.is_open(plan, time) and time >= since)
  }

  require every time: Int {
    if is_covered(stretches, time) { is_covered(silent, time) }
  }

  spec all = ticks_from(silent, start_of(silent, 0))
  claim all == rules.open_ticks(plan, since, Int.max_value())
  claim all >= ticks_from(stretches, start_of(stretches, 0))

  // The first span starts on an open tick, so not before `since`.
  prove silent.size == 0 or is_covered(silent, silent[0].start)

  // The time until then is closed.
  ticks_in_run(silent, since, start_of(silent, 0), false)
  ticks_are_open(silent, plan, since, Int.max_value())
}

// If there's a schedule, the current silence isn't over the limit before a prompt can end it.
pub proof fn fitting_leaves_time(layout: Layout, count: Int) {
  require layout.fits(count)
  claim if layout.longest_silence is some(longest) {
    layout.all_ticks - layout.ticks_left[0] <= longest
  }
}

// A count that fits still does with a longer limit, and no silence is longer than all the open
// time.
pub proof fn longer_limits_fit(layout: Layout) {
  claim every count: Count {
    every short: Silence? {
      every long: Silence {
        if layout.fits_with(count, short)
            and (long >= layout.all_ticks or (short is some(ticks) and ticks <= long)) {
          layout.fits_with(count, long)
        }
      }
    }
  }

  claim every count: Count {
    layout.fits(count) == layout.fits_with(count, layout.longest_silence)
  }
}
