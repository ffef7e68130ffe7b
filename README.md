# moments
A Stet package that picks well-separated random times within irregular availability, such as five prompts a day for a diary study. Every valid schedule is equally likely. When availability changes, it redraws only the future.

Add it to a program with `stet add PATH/TO/moments diary/moments`. In the program's package.stet, put the line `may use Random`, indented, below the package's entry.

```stet
import diary/moments { Plan, Quota, Span }

fn main() {
  // Here a tick is a minute since midnight. A span includes its start, and not its end.
  var plan = Plan {
    windows: [Span { start: 450, end: 720 }, Span { start: 780, end: 1320 }],
    count: 5,
    gap: 60,
    quotas: [Quota { part: Span { start: 0, end: 720 }, at_least: 1, at_most: 2 }],
  }

  Console.print("{plan.schedules().total()} schedules")
  times = plan.draw()
  Console.print("today: {times}")

  // One prompt has been sent. Then they snooze until 14:00, and block out 19:00 to 21:00.
  plan.blackouts.push(Span { start: 1140, end: 1260 })
  rest = plan.redraw(sent: times[..1], from: 840) catch refusal {
    Console.print("can't redraw: {refusal}")
    return
  }

  Console.print("still to come: {rest}")
}
```

demo/main.stet goes through a whole day, and shows how to carry on with fewer prompts after a refusal.

## Calls
| Call | What it returns |
|-|-|
| `plan.draw()` | The times of a schedule, in order. |
| `plan.redraw(sent, from)` | Just the new times that finish a schedule. None is before `from`, which is the current time or the end of a snooze. |
| `plan.schedules()`, `plan.schedules(sent, from)` | All that those two choose among. Keep it to draw many times from one plan. |
| `schedules.total()` | Their exact number, as a `big.Nat`. |
| `schedules.get(position)` | The one at that position in dictionary order, or none. |
| `schedules.draw()` | One of them, by the system's randomness. |
| `schedules.draw_seeded(edit rng)` | One of them, by a `random.Rng`, so that a seed repeats it. This needs no grant, but whoever knows the seed can predict it. |

A plan with no valid schedule is refused, and the package never changes it for you.

| Refusal | Meaning |
|-|-|
| `:too_many(largest)` | The count can't fit, and `largest` is the largest that can. |
| `:too_few(smallest)` | The quotas or the prompts already sent come to more than the count. |
| `:quota_unmet(quota, largest)` | No count meets the quotas. `quota` is the index of the first whose minimum is out of reach, given those before it, and `largest` is the minimum that it could have. |

- A tick is any Int, in any unit, so Unix milliseconds work. Write a window that crosses midnight with an end past 24:00.
- Two prompts may be exactly `gap` apart. Windows, blackouts and quotas can be in any order, and can overlap.
- Prompts in `sent` count toward the count, the quotas and the numbers in a refusal. They don't have to obey the plan, since it may have changed. A part that has already had its maximum, or more, gets no new prompts.
- To keep the gap from yesterday's last prompt without counting it, call `redraw([], last + gap)`.
- A span that ends before it starts, a negative count, a gap below 1, or a quota whose minimum is above its maximum is a caller's mistake, and panics where it's made.

## Speed
The cost doesn't depend on how many ticks the windows hold, apart from the size of the numbers. It grows with the number of windows, steeply with the count, and exponentially with how many quotas overlap at one time. There's no built-in limit, so bound those if they come from strangers. These plans are all in milliseconds:

| Plan | To count and draw |
|-|-|
| A day with 3 windows, 2 quotas and 5 prompts | 0.15 ms |
| A day with 1,000 windows and 20 prompts | 0.1 s |
| A day with 20 windows and 200 prompts | 0.7 s |
| A day with 1 window and 1,000 prompts | 11 s |
| A year with a quota of exactly 5 for each day | 0.15 s |
| 90 days with 450 prompts that can fall on any day | 5 s, and 1.6 GB |

## What's proved, checked and tested
**Proved,** for every plan:
- When a count is refused as too many, no valid schedule has more prompts than the number that's reported.
- The open time that's worked out from a plan is exactly its windows, less the blackouts, the snooze and the gap after what was sent. Counting the schedules in that time is only tested.

**Checked on every call:** each schedule is checked against the plan before it's returned, and would panic rather than break it. It's proved that no call skips the check, and that the check passes exactly when the times are open, aren't before `from`, keep the gap from each other and from what was sent, and meet the count and the quotas.

**Only tested:** that the total is exact, that each valid schedule has exactly one position and so is equally likely, that the reported largest count does fit, that the other two refusals are right, and that no call panics or runs forever. Small plans are compared with a model that lists every schedule, and larger ones with a tick-by-tick count.
