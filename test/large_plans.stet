// Draws from plans with far more prompts, windows and quotas than the tests use. The claims would
// allow a panic at these sizes.

import moments { Plan, Span }
import ../tests/calendar { in_milliseconds, in_minutes }

const hour = 3_600_000

fn main() {
  ragged = List.filled_by(1_000, i => Span { start: i * 86_400, end: i * 86_437 + 40_000 })
  plans = [
    Plan { windows: ragged, count: 20, gap: hour / 2 },
    Plan { windows: in_milliseconds(1).each_day(480, 1320), count: 1_000, gap: 30_000 },
    in_milliseconds(365).study(daily: 5, gap: 60),
    Plan { ..in_milliseconds(90).study(daily: 5, gap: 60), quotas: [] },
    Plan { windows: ragged, count: 5, gap: hour / 2, longest_silence: 4 * hour },
    in_milliseconds(30).study(daily: 5, gap: 60, longest: 240),
    in_minutes(180).study(daily: 5, gap: 60, longest: 240),
  ]

  for plan in plans {
    times = plan.draw()
    if times.size != plan.count { panic("a schedule has the wrong count") }

    // Under a limit on silence, this would cost as much as the draw again.
    if plan.longest_silence is not none { continue }
    var blocked = copy plan
    kept = blocked.block_out(Span { start: times[0] + 1, end: times[1] }, [], 0, times)
    if kept != times { panic("a blackout moved times that it missed") }
  }
}
