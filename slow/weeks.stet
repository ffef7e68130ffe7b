// Times each week that README.md promises in under ten seconds, and fails at one that takes longer.
// It takes several minutes: `stet build slow/weeks.stet -o tmp/weeks && tmp/weeks`.

import moments { Plan, Quota, Span }

const minute = 60_000

fn each_day(start: Int, end: Int) -> List<Span> {
  List.filled_by(7, i => Span {
    start: (i * 1440 + start) * minute,
    end: (i * 1440 + end) * minute,
  })
}

// Returns a week with each of the gaps and limits.
fn weeks(daily: Int, quotas: List<Quota>) -> List<Plan> {
  windows = each_day(450, 720) + each_day(780, 1320)
  var plans = List<Plan>()
  for gap in [10, 15, 30, 60] {
    plan = Plan { windows: copy windows, count: 7 * daily, gap: gap * minute, quotas: copy quotas }
    plans.push(plan)
    for longest in 5..=360 by 5 {
      plans.push(Plan { ..plan, longest_silence: longest * minute })
    }
  }

  plans
}

fn main() -> u8 {
  var slowest = 0s
  for daily in [10, 5] {
    exact = each_day(0, 1440).map(part => Quota { part, at_least: daily, at_most: daily })
    for plan in weeks(daily, []) + weeks(daily, exact) {
      start = Clock.monotonic()

      // The shortest limits can't be kept, and then it's the refusal that's timed.
      _ = plan.draw() catch _ {}
      slowest = max(slowest, Clock.monotonic() - start)
      if slowest >= 10s {
        Log.line("this took {slowest}: {plan}")
        return 1
      }
    }
  }

  Console.print("the slowest week took {slowest}")
  0
}
