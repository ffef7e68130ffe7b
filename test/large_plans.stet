// Draws from plans with far more prompts, windows and quotas than the tests use. The claims would
// allow a panic at these sizes.

import moments { Plan, Quota, Span }

const hour = 3_600_000
const day = 24 * hour

fn waking_hours(days: Size) -> List<Span> {
  List.filled_by(days, i => Span { start: i * day + 8 * hour, end: i * day + 22 * hour })
}

fn main() {
  ragged = List.filled_by(1_000, i => Span { start: i * 86_400, end: i * 86_437 + 40_000 })
  daily = waking_hours(365).map(part => Quota { part, at_least: 5, at_most: 5 })
  in_minutes =
    waking_hours(180).map(span => Span { start: span.start / 60_000, end: span.end / 60_000 })
  plans = [
    Plan { windows: ragged, count: 20, gap: hour / 2 },
    Plan { windows: waking_hours(1), count: 1_000, gap: 30_000 },
    Plan { windows: waking_hours(365), count: 5 * 365, gap: hour, quotas: daily },
    Plan { windows: waking_hours(90), count: 450, gap: hour },
    Plan { windows: ragged, count: 5, gap: hour / 2, longest_silence: 4 * hour },
    Plan {
      windows: waking_hours(30),
      count: 150,
      gap: hour,
      quotas: daily[..30],
      longest_silence: 4 * hour,
    },
    Plan {
      windows: in_minutes,
      count: 5 * 180,
      gap: 60,
      quotas: in_minutes.map(part => Quota { part, at_least: 5, at_most: 5 }),
      longest_silence: 240,
    },
  ]

  for plan in plans {
    times = plan.draw()
    if times.size != plan.count { panic("a schedule has the wrong count") }

    // Under a limit on silence, this would cost as much as the draw again.
    if plan.longest_silence is not none { continue }
    var blocked = copy plan
    kept = blocked.block_out(Span { start: times[0] + 1, end: times[1] }, [], 0, times)
    if kept != times { panic("a blackout moved times that it missed") }
  }
}
