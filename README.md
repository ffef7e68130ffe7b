# moments
A Stet package that picks well-separated random times within irregular availability, such as five prompts a day for a diary study. Every valid schedule is equally likely. When availability changes, it redraws only the future.

Add it to a program with `stet add PATH/TO/moments diary/moments`. In the program's package.stet, put the line `may use Random`, indented, below the package's entry.

```stet
import diary/moments { Plan, Quota, Span }

fn main() {
  // Here a tick is a minute since midnight. A span includes its start, and not its end.
  var plan = Plan {
    windows: [Span { start: 450, end: 720 }, Span { start: 780, end: 1320 }],
    count: 5,
    gap: 60,
    quotas: [Quota { part: Span { start: 0, end: 720 }, at_least: 1, at_most: 2 }],
    // This is optional. They never go more than four open hours without a prompt.
    longest_silence: 240,
  }

  Console.print("{plan.schedules().total()} schedules")
  times = plan.draw()
  Console.print("today: {times}")

  // One prompt has been sent, and then they snooze until 14:00. The snooze would count as silence,
  // unless it's a blackout too.
  sent = times[..1]
  now = times[0]
  snooze = Span { start: now, end: 840 }
  plan.blackouts.push(snooze)

  // On every call, pass the later of the current time and the end of any snooze, unless that snooze
  // is a blackout in the plan. This one is, so `now` would do too.
  from = max(now, snooze.end)
  booked = plan.redraw(sent, from) catch refusal {
    Console.print("can't redraw: {refusal}")
    return
  }

  Console.print("still to come: {booked}")

  // They block out 19:00 to 20:00 for a meeting. The plan gets that blackout even if this is refused.
  meeting = Span { start: 1140, end: 1200 }
  rest = plan.block_out(meeting, sent, from, to_come: booked) catch refusal {
    Console.print("cancel what's booked, since the day no longer fits: {refusal}")
    return
  }

  if rest != booked { Console.print("book these instead: {rest}") }
}
```

demo/main.stet goes through two days, and shows how to carry on after each refusal.

## Calls
| Call | What it returns |
|-|-|
| `plan.draw()` | The times of a schedule, in order. |
| `plan.redraw(sent, from)` | Just the new times that finish a schedule. None is before `from`, the starting time. |
| `plan.block_out(blackout, sent, from, to_come)` | The times that are now to come, in order, after adding a blackout to the plan. See [Blocking out a span](#blocking-out-a-span). |
| `plan.schedules()`, `plan.schedules(sent, from)` | All that `draw` and `redraw` choose among. Keep it to draw many times from one plan. |
| `plan.smallest_limit()`, `plan.smallest_limit(sent, from)` | The smallest `longest_silence` that the plan's count can keep, whatever limit it has now. It's refused if there's no schedule even without one. |
| `schedules.total()` | Their exact number, as a `big.Nat`. |
| `schedules.get(position)` | The one at that position in dictionary order, or none. |
| `schedules.draw()` | One of them, by the system's randomness. |
| `schedules.draw_seeded(edit rng)` | One of them, by a `random.Rng`, so that a seed repeats it. This needs no grant, but whoever knows the seed can predict it, and it can't reach more schedules than there are seeds. |

**For `from`, on every call, pass the later of the current time and the end of any snooze, unless that snooze is a blackout in the plan.** A plan doesn't remember an earlier call's `from`, so passing the current time during any other snooze can put a prompt inside it.

A plan with no valid schedule is refused, and the package never changes it to fit. It gets the first of these that applies.

| Refusal | Meaning |
|-|-|
| `:quota_unmet(quota, largest)` | No count meets the quotas, even with no limit on silence. `quota` is the index of the first whose minimum is out of reach, given those before it, and `largest` is the minimum that it could have. |
| `:limit_too_short(smallest)` | No count keeps the limit on silence, and `smallest` is the smallest limit that some count could keep. That may not be the plan's own count. |
| `:too_many(largest)` | The count can't fit, and `largest` is the largest that can, with the limit in force. |
| `:too_few(smallest)` | The quotas, the limit or the prompts already sent call for more than the count, and `smallest` is the smallest that fits. |

- A tick is any Int, in any unit, so Unix milliseconds work. Write a window that crosses midnight with an end past 24:00.
- Two prompts may be exactly `gap` apart. Windows, blackouts and quotas can be in any order, and can overlap.
- Prompts in `sent` count toward the count, the quotas and the numbers in a refusal. They don't have to obey the plan, since it may have changed. A part that has already had its maximum, or more, gets no new prompts.
- To keep the gap from yesterday's last prompt without counting it, call `redraw([], max(from, last + gap))`, where `from` follows the rule above. With a limit on silence, give that plan only today's windows. Its first silence runs from their first open tick, and not from `last`, and the wait counts toward it. If it shouldn't, also black out the time from `last` until then.
- A span that ends before it starts, a negative count, a gap or a limit on silence below 1, or a quota whose minimum is above its maximum is a caller's mistake, and panics where it's made.

## Blocking out a span
`block_out` spares an app from booking its notifications again when a new blackout misses them. `sent` is as in `redraw`, and `to_come` has the times that were drawn earlier and haven't been sent, in order. For `from`, as on every call, pass the later of the current time and the end of any snooze, unless that snooze is a blackout in the plan.

- If none of those times is in the blackout or before `from`, they come back as they are, with the two exceptions below. Otherwise the call is a redraw of the plan with that blackout, with the same refusals.
- The blackout includes its start and not its end. It can be empty, in the past, or outside every window.
- The plan has the blackout afterwards, even if the call is refused, and nothing else in it changes. After a refusal, cancel the old times, change the plan as the refusal suggests, and redraw.
- **Times that don't fit the plan are drawn again,** even if the blackout misses them. They might be too close to a prompt that went out late, or in an earlier blackout.
- **Under a limit on silence, times that are missed can still move,** so compare the answer with what you booked. A blackout shortens silences, and so can allow schedules that the limit ruled out. To keep all schedules equally likely, the times move to one of those just as often as a redraw would pick one. If the blackout allows nothing new, they stay. Take a 14-hour day with a gap of an hour, four prompts to come and a one-hour blackout that misses them. They move about 1 time in 10 with a limit of 6 hours, and 45 times in 100 with one of 4 hours.
- The odds stay even only if `to_come` was drawn from the plan as it stands. So after any other change, such as a new window or a snooze that ends early, call `redraw`.

## The longest silence
A *silence* is the number of open ticks from one prompt up to, but not including, the next. The open time before the first prompt is one too, and so is the open time from the last prompt on. If a plan has a `longest_silence`, none is longer than that limit.

- Closed time, such as a night or a blackout, neither adds to a silence nor ends it. A part whose quota is full is still open.
- The gap is measured on the clock, so the limit may be smaller than it.
- In a redraw, silences that ended with a sent prompt aren't judged. The current one runs from the latest sent prompt, or from the first open tick if there's none.
- Open time before `from` counts, so redrawing never restarts a silence. If a snooze shouldn't count, add it as a blackout too, as the example does, and keep it there for later redraws.

## Speed
With no limit on silence, the cost doesn't depend on how many ticks the windows hold, apart from the size of the numbers. It grows with the number of windows, steeply with the count, and exponentially with how many quotas overlap at one time, unless they start together or end together. There's no built-in limit, so bound those if they come from strangers. These plans are all in milliseconds:

| Plan | To count and draw |
|-|-|
| A day with 3 windows, 2 quotas and 5 prompts | 0.15 ms |
| A day with 1,000 windows and 20 prompts | 0.1 s |
| A day with 20 windows and 200 prompts | 0.7 s |
| A day with 1 window and 1,000 prompts | 11 s |
| A year with a quota of exactly 5 for each day | 0.15 s |
| The same year with quotas of at most 5 | 1.2 s, and 280 MB |
| A day with 10 prompts, and a quota of at most 4 for the 4 hours from each quarter hour | 0.5 s, and 170 MB |
| The same with a quota from every fifth minute | More than 7 GB |
| 90 days with 450 prompts that can fall on any day | 5 s, and 1.6 GB |

A limit on silence costs more, and the cost grows more steeply with the count, since a silence that runs through the night ties each day to the next. What's most costly is many breaks of different lengths that are shorter than the gap, with many prompts and a limit that isn't far above the gap. Then the cost can grow exponentially with those breaks. Rounding windows and blackouts to whole minutes holds it down, and making the tick a minute does far more. Refusals and `smallest_limit` count no schedules, so they cost far less: a few milliseconds for a year of days, though refusing a limit below the gap took 5 s with 10,000 windows. These are in milliseconds too, with the slowest limit that was tried:

| Plan with a limit | To count and draw |
|-|-|
| A day with 3 windows, 3 quotas and 10 prompts | 4 ms |
| A week with 1 window and exactly 5 prompts each day | 45 ms |
| That week with 3 windows a day, which repeat or are on whole minutes | 1.6 s |
| The same with 14 breaks that all differ by odd milliseconds, and a gap of 1 hour | 0.3 s |
| The same with a gap of 2 hours | 7 s |
| The same with a gap of 2.5 hours and a limit just under 3 | 20 s, and 1.8 GB |
| 30 days with 1 window and exactly 5 prompts each day | 3.4 s |
| A day with 20 uneven windows and 20 prompts | 2.6 s |

### Which weeks take under ten seconds
A week in milliseconds takes under ten seconds if all of these hold. Every such week was measured, and the slowest took 4 s.
- Each day is open from 07:30 to 12:00 and from 13:00 to 22:00.
- It has 35 or 70 prompts, with no quotas or with exactly 5 or 10 each day.
- The gap is 10, 15, 30 or 60 minutes.
- There's no limit on silence, or it's a multiple of 5 minutes, up to 6 hours.

No time is promised for any other week. More prompts cost more, and so do a gap and a limit that aren't round numbers. These have the same windows, and no quotas:

| Week | In milliseconds | In minutes |
|-|-|-|
| 70 prompts, a gap of 10 minutes and a limit of 165 | 3 s, and 700 MB | 0.2 s, and 90 MB |
| 70 prompts, a gap of 11 and a limit of 167 | 12 s, and 1.9 GB | 0.2 s, and 90 MB |
| 140 prompts, a gap of 10 and a limit of 90 | 9 s, and 2 GB | 0.3 s, and 200 MB |

### Long studies with a limit on silence
In milliseconds, these can use all the memory there is. **Make the tick a minute instead, and give each day a quota.** Divide every time and length in the plan by 60,000, and multiply the times that are drawn by it. Prompts then fall on whole minutes. It isn't enough to round the times and keep them in milliseconds. These studies are open from 08:00 to 22:00, and have an exact quota for each day, apart from the last:

| Study | In milliseconds | In minutes |
|-|-|-|
| 30 days of 10 prompts, a gap of 15 minutes and a limit of 120 | 7 s, and 2.3 GB | 0.2 s, and 90 MB |
| 60 days of 5 prompts, a gap of 60 and a limit of 240 | 3 s, and 530 MB | 0.1 s, and 90 MB |
| The same with a limit of 250 | 10 s, and 2.3 GB | 0.1 s, and 90 MB |
| 90 days with the limit of 240 | 13 s, and 1.8 GB | 0.2 s, and 180 MB |
| 180 days | More than 7 GB | 0.7 s, and 630 MB |
| 365 days | Not tried | 2 s, and 2.6 GB |
| 60 days with 300 prompts that can fall on any day | Not tried | 8 s, and 4.9 GB |

Even in minutes, twice the days take about four times the memory.

### Blocking out
`block_out` costs about as much as a redraw. But with no limit on silence, keeping the times counts no schedules, and takes under a millisecond for a year's prompts.

## What's proved, checked and tested
A schedule is *valid* if its times are in order, are open, aren't before `from`, keep the gap from each other and from what was sent, meet the count and the quotas, and leave no silence over the limit. What was already sent doesn't have to obey the plan. engine/rules.stet says that exactly.

**Proved,** for every plan and whatever was sent. These rules are about calls that give an answer or a refusal. They don't rule out a panic, or running out of time or memory.
- Each schedule that's returned is valid.
- A plan is refused exactly when it has no valid schedule.
- A refusal's numbers are exact:
  - The count in `:too_many` fits, and no larger one does.
  - The count in `:too_few` fits, and no smaller one does.
  - With `:quota_unmet`, no count fits. Given every maximum and the minimums before it, the quota could have the minimum that's reported, but no more.
  - Some count can keep the limit in `:limit_too_short`, and none can keep a smaller one.
- After a redraw, nobody goes longer than the limit, in open time, without a prompt. That's counted from the latest prompt that was sent.
- `block_out` adds its blackout to the plan and changes nothing else, even when it's refused. Neither it nor a later redraw returns a time in any blackout that the plan has.
- If `to_come` was a valid way to finish the plan, and the new blackout misses it, `block_out` isn't refused. With no limit on silence, it returns `to_come`. With a limit, it makes one redraw, and returns those new times only if the limit ruled them out before the blackout. Otherwise it returns `to_come`.
- With any other `to_come`, `block_out` is one redraw.
- A plan has a schedule with the limit from `smallest_limit` or any longer one, and with no shorter one. That call is refused exactly when there's no schedule without a limit, and with exact numbers.
- `total()` is exactly the number of valid schedules. Each of them is at exactly one position below it, in dictionary order, and `get` returns it there.
- Each draw and redraw picks one position, and returns the schedule that's there.
- That pick favors no position, as long as it's given fresh random bits. It takes enough bits to reach every position, and tries again if they make too large a number. That the bits are fresh is only tested.

It's also proved that `schedules`, `get` and `smallest_limit` never loop forever. `smallest_limit` never panics, and nor does working out whether to refuse a plan, and why.

The proofs rely on the claims of Stet's `big`, `random` and standard libraries.

**Also checked on every call:** each schedule is checked against the plan before it's returned, though it's proved to pass.

**Only tested:**
- That each try at a position gets fresh bits from the system or the generator, with none of them lost. For the day in the example above, without its limit on silence, in minutes and in milliseconds, each way of drawing is given known bits and has to return the schedule that they pick, and its draws have to fall evenly. The system's randomness and `random.Rng` are trusted to be random.
- That all schedules are still equally likely after `block_out`. On small plans, with and without a limit on silence, every earlier schedule is tried with every number that the call could draw, and each schedule has to come up exactly as often.
- That counting and drawing don't panic. That's tried on small plans, on plans of real size with up to a year's prompts, and on numbers as large as an Int. A large enough plan runs out of time or memory.
- That the definition of a valid schedule is the one that's meant. Small plans are compared with a separate model that lists every schedule, and larger ones with a tick-by-tick count.
- That quotas which end together are cheap to count, and that `block_out` keeps times cheaply when there's no limit on silence. With a limit, cost is tested on a day with ten prompts, on weeks with 35 and 70, and on studies of up to 180 days in minutes. Those tests count the bytes that are allocated. slow/weeks.stet times each week that's promised in ten seconds.
- That a program which adds the package can be released. test/release_example.sh releases the example above, slow/release_each_call.sh a program for each call, and slow/publish.sh checks what publishing prints. The gate doesn't run slow/, so run those two after changing a claim or a proof.
- The wording of a refusal, and the demo.

The times under Speed, and how often `block_out` moves times, were measured by hand.
