// Times each week that README.md promises in under ten seconds, and fails at one that takes longer.
// It takes several minutes: `stet build slow/weeks.stet -o tmp/weeks && tmp/weeks`.

import moments { Plan }
import ../tests/calendar { in_milliseconds }

// Returns a week with each of the gaps and limits, both with and without daily quotas.
fn weeks(daily: Int) -> List<Plan> {
  week = in_milliseconds(7)
  var plans = List<Plan>()
  for gap in [10, 15, 30, 60] {
    plans.push(week.with_lunch_breaks(7 * daily, gap))
    for longest in 5..=360 by 5 { plans.push(week.with_lunch_breaks(7 * daily, gap, longest)) }
  }

  plans + plans.map(plan => Plan { ..plan, quotas: week.daily_quotas(daily) })
}

fn main() -> u8 {
  var slowest = 0s
  for daily in [10, 5] {
    for plan in weeks(daily) {
      start = Clock.monotonic()

      // The shortest limits can't be kept, and then it's the refusal that's timed.
      _ = plan.draw() catch _ {}
      slowest = max(slowest, Clock.monotonic() - start)
      if slowest >= 10s {
        Log.line("this took {slowest}: {plan}")
        return 1
      }
    }
  }

  Console.print("the slowest week took {slowest}")
  0
}
