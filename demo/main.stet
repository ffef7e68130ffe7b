// Two days of a diary study, in minutes since midnight. It draws five prompts, redraws after a
// snooze, and then blocks out the evening. The second day asks for too short a limit on silence.

import moments { Plan, Quota, Refusal, Span }

fn at(hour: Int, minute: Int = 0) -> Int { hour * 60 + minute }

fn hours(start: Int, end: Int) -> Span { Span { start: at(start), end: at(end) } }

fn clock_time(time: Int) -> Text { "{(time / 60).zero_pad(2)}:{(time % 60).zero_pad(2)}" }

fn show(label: Str, times: [Int]) {
  Console.print("{label.pad_end(9)} {times.map(time => clock_time(time)).join("  ")}")
}

// This study would rather bend its plan than have no prompts, so it takes the number in each
// refusal.
fn bend(edit plan: Plan, refusal: Refusal) {
  Console.print("Refused, since {refusal}.")
  match refusal {
    :too_many(largest) => plan.count = largest
    :quota_unmet(index, largest) => {
      plan.quotas[index] = Quota { ..plan.quotas[index], at_least: largest }
    }
    :too_few(smallest) => plan.count = smallest
    :limit_too_short(smallest) => plan.longest_silence = smallest
  }
}

fn redraw_what_fits(edit plan: Plan, sent: [Int], from: Int) -> List<Int> {
  loop {
    return plan.redraw(sent, from) catch refusal {
      bend(edit plan, refusal)
      continue
    }
  }
}

fn usual_day() -> Plan {
  Plan {
    windows: [Span { start: at(7, 30), end: at(12) }, hours(13, 17), hours(18, 22)],
    count: 5,
    gap: 60,
    quotas: [
      Quota { part: hours(0, 12), at_least: 1, at_most: 2 },
      Quota { part: hours(18, 24), at_least: 1 },
    ],
    longest_silence: at(4),
  }
}

fn main() {
  var plan = usual_day()
  Console.print("There are {plan.schedules().total()} valid schedules.")
  times = plan.draw()
  show("Planned:", times)

  sent = times[..1]
  Console.print("\nAfter the first prompt, they snooze until 14:00.")

  // The snooze is a blackout too, so that it doesn't count as silence.
  plan.blackouts.push(Span { start: sent[0], end: at(14) })
  show("Sent:", sent)
  to_come = redraw_what_fits(edit plan, sent, at(14))
  show("To come:", to_come)

  Console.print("\nThen they black out everything after 16:30.")
  evening = Span { start: at(16, 30), end: at(24) }
  rest = plan.block_out(evening, sent, at(14), to_come) catch refusal {
    // The plan has the blackout all the same, so a redraw respects it.
    bend(edit plan, refusal)
    redraw_what_fits(edit plan, sent, at(14))
  }

  show("To come:", rest)

  Console.print("\nThe next day, the study wants no silence of over 45 minutes.")
  plan = Plan { ..usual_day(), longest_silence: 45 }
  Console.print("The best that {plan.count} prompts can keep is {plan.smallest_limit()}.")
  show("Planned:", redraw_what_fits(edit plan, [], at(0)))
}
