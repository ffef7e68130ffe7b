// One day of a diary study, in minutes since midnight. It draws five prompts, and then redraws
// after a snooze and after a new blackout.

import moments { Plan, Quota, Span }

fn at(hour: Int, minute: Int = 0) -> Int { hour * 60 + minute }

fn hours(start: Int, end: Int) -> Span { Span { start: at(start), end: at(end) } }

fn clock_time(time: Int) -> Text { "{(time / 60).zero_pad(2)}:{(time % 60).zero_pad(2)}" }

fn show(label: Str, times: [Int]) {
  Console.print("{label.pad_end(9)} {times.map(time => clock_time(time)).join("  ")}")
}

// This study would rather have fewer prompts than none, so it lowers whatever no longer fits.
fn redraw_what_fits(edit plan: Plan, sent: [Int], from: Int) -> List<Int> {
  loop {
    return plan.redraw(sent, from) catch refusal {
      Console.print("Refused, since {refusal}.")
      match refusal {
        :too_many(largest) => plan.count = largest
        :quota_unmet(index, largest) => {
          plan.quotas[index] = Quota { ..plan.quotas[index], at_least: largest }
        }
        :too_few(_) | :limit_too_short(_) => fail refusal
      }

      continue
    }
  }
}

fn main() {
  var plan = Plan {
    windows: [Span { start: at(7, 30), end: at(12) }, hours(13, 17), hours(18, 22)],
    count: 5,
    gap: 60,
    quotas: [
      Quota { part: hours(0, 12), at_least: 1, at_most: 2 },
      Quota { part: hours(18, 24), at_least: 1 },
    ],
  }

  Console.print("There are {plan.schedules().total()} valid schedules.")
  times = plan.draw()
  show("Planned:", times)

  sent = times[..1]
  Console.print("\nAfter the first prompt, they snooze until 14:00.")
  show("Sent:", sent)
  show("To come:", redraw_what_fits(edit plan, sent, at(14)))

  Console.print("\nThen they black out everything after 16:30.")
  plan.blackouts.push(Span { start: at(16, 30), end: at(24) })
  show("To come:", redraw_what_fits(edit plan, sent, at(14)))
}
