# moments
This Stet package picks random times that are well apart, within the hours when someone is available. A diary study might use it to prompt someone five times a day, while they're awake, and never twice in an hour.

You describe the day in a plan, and the package draws a schedule for it. Every valid schedule is equally likely. When the person snoozes or becomes busy, it redraws only the future.

## Add it and draw a day
In your program's folder, run `stet add PATH/TO/moments diary/moments`. Then open package.stet, and put the line `may use Random`, indented, below the package's entry. Make this your src/main.stet, and run it with `stet run`.

```stet
import diary/moments { Plan, Quota, Span }

fn main() {
  var plan = Plan {
    // They're available from 07:30 to 12:00, and from 13:00 to 22:00.
    windows: [Span { start: 450, end: 720 }, Span { start: 780, end: 1320 }],
    // They get five prompts, at least an hour apart.
    count: 5,
    gap: 60,
    // This is optional. One or two of the prompts come before noon.
    quotas: [Quota { part: Span { start: 0, end: 720 }, at_least: 1, at_most: 2 }],
    // So is this limit on silence. They never go more than four open hours without a prompt.
    longest_silence: 240,
  }

  Console.print("{plan.schedules().total()} schedules")
  times = plan.draw()
  Console.print("today: {times}")
}
```

It prints `166737379325 schedules`, and then one of them, such as `today: [580, 684, 955, 1087, 1285]`.

Times are whole numbers, called ticks, in any unit that you like. Here a tick is a minute since midnight. A span includes its start, and not its end. A *blackout* is a span that's closed even though it's inside a window, and the rest of the windows' time is *open*.

If a plan has no valid schedule, the call fails with a refusal, and never crowds the prompts to fit. The refusal gives an exact number, such as the largest count that fits.

## Snooze
`redraw` takes the prompts that were already sent and a starting time, `from`, and returns just the times that are still to come.

**For `from`, on every call, pass the later of the current time and the end of any snooze, unless that snooze is a blackout in the plan.** A plan doesn't remember an earlier call's `from`, so passing the current time during any other snooze can put a prompt inside it.

Add these lines to the end of `main`.

```stet
  // One prompt has been sent, and then they snooze until 14:00. The snooze would count as silence,
  // unless it's a blackout too.
  sent = times[..1]
  now = times[0]
  snooze = Span { start: now, end: 840 }
  plan.blackouts.push(snooze)

  // This snooze is a blackout in the plan, so `now` would do too.
  from = max(now, snooze.end)
  booked = plan.redraw(sent, from) catch refusal {
    Console.print("can't redraw: {refusal}")
    return
  }

  Console.print("still to come: {booked}")
```

## Block out a span
`block_out` adds a blackout to the plan, and returns the times that are now to come. For `from`, as on every call, pass the later of the current time and the end of any snooze, unless that snooze is a blackout in the plan. Add these lines after the others.

```stet
  // They block out 19:00 to 20:00 for a meeting. The plan gets that blackout even if this is refused.
  meeting = Span { start: 1140, end: 1200 }
  rest = plan.block_out(meeting, sent, from, to_come: booked) catch refusal {
    Console.print("cancel what's booked, since the day no longer fits: {refusal}")
    return
  }

  if rest != booked { Console.print("book these instead: {rest}") }
```

The booked times stay if they're still a valid way to finish the plan and the blackout misses them. Otherwise they're drawn again. Under a limit on silence, even times that it misses sometimes move, so that all schedules stay equally likely. So always compare the answer with what you booked.

## What's proved, and what's only tested
A schedule is *valid* if its times are in order, are open, aren't before `from`, keep the gap from each other and from what was sent, meet the count and the quotas, and leave no silence over the limit. What was already sent doesn't have to obey the plan. engine/specs/rules.stet says that exactly.

**These are proved** for every plan, whatever was sent. They're about calls that give an answer or a refusal, so they don't rule out a panic, or running out of time or memory. They rely on the claims of Stet's `big`, `random` and standard libraries.
- Each schedule that's returned is valid. It's also checked against the plan on every call.
- A plan is refused exactly when it has no valid schedule, and the numbers in a refusal are exact.
- After a redraw, nobody goes longer than the limit, in open time, without a prompt. That's counted from the latest prompt that was sent.
- `total()` is exactly the number of valid schedules. Each of them is at exactly one position below it, in dictionary order, and `get` returns it there.
- Each draw and redraw picks one position, and returns the schedule that's there. The pick favors no position, as long as it's given fresh random bits.
- `block_out` adds its blackout to the plan and changes nothing else, even when it's refused. Neither it nor a later redraw returns a time in any blackout that the plan has.
- If the booked times were a valid way to finish the plan, and the blackout misses them, `block_out` isn't refused. With no limit on silence, it returns them. With a limit, it makes one redraw, and returns the new times only if the limit ruled them out before the blackout. With any other booked times, it's one redraw.
- A plan has a schedule with the limit from `smallest_limit` or any longer one, and with no shorter one. That call is refused exactly when there's no schedule even without a limit, and with exact numbers.
- `schedules`, `get` and `smallest_limit` never loop forever. `smallest_limit` never panics, and nor does working out whether to refuse a plan, and why.

**These are only tested.**
- The definition of a valid schedule is the one that's meant. Small plans are compared with a separate model that lists every schedule, and larger ones with a tick-by-tick count.
- Each try at a position gets fresh random bits, and none of them is lost. The system's randomness and `random.Rng` are trusted to be random.
- All schedules are still equally likely after `block_out`. That's counted exactly, on small plans.
- Counting and drawing don't panic. That's tried on small plans, on plans with up to a year's prompts, and on numbers as large as an Int.
- Plans cost no more than they should. The tests count the bytes that sample days, weeks and studies allocate, and slow/weeks.stet times each week that's promised below. All other times were measured by hand.
- A program that adds the package can be released, and the example above runs as it's shown.
- A refusal is worded correctly, and the demo works.

## Speed
A day like the one above takes under a millisecond. Two larger kinds of plan have a promise.

**A week in milliseconds takes under ten seconds** if all of these hold. No time is promised for any other week.
- Each day is open from 07:30 to 12:00 and from 13:00 to 22:00.
- It has 35 or 70 prompts, with no quotas or with exactly 5 or 10 each day.
- The gap is 10, 15, 30 or 60 minutes.
- There's no limit on silence, or it's a multiple of 5 minutes, up to 6 hours.

**These studies in minutes take under ten seconds and 1 GB,** if each day is open from 08:00 to 22:00 and has an exact quota: 30 days of 10 prompts with a gap of 15 and a limit of 120, and 90 days of 5 with a gap of 60 and a limit of 240. The second takes under a minute and 4 GB if it runs for 180 days.

No plan is refused for its cost, and some can use all the memory there is. If plans come from strangers, bound their counts, windows and quotas. These are the ones that are known to be costly.
- **A long study with a limit on silence** is costly in milliseconds, where 180 days pass 7 GB. So is a week with more prompts than above, or with a gap and a limit that aren't round numbers. Make the tick a minute instead: divide every time and length in the plan by 60,000, and multiply the times that are drawn by it. It isn't enough to round the times and keep them in milliseconds.
- **Hundreds of prompts that can fall on any day** are costly, and under a limit on silence that's so even in minutes, where 60 days take 4.9 GB. Give each day a quota.
- **Many uneven breaks that are shorter than the gap** are costly with many prompts, and a limit that isn't far above the gap. Round the windows and blackouts to whole minutes, or better, make the tick a minute.
- **Many quotas that overlap** are costly, unless they start together or end together. Use fewer of them.

## Where to read more
- [docs/reference.md](docs/reference.md) has every call and refusal, and the corner cases.
- [docs/speed.md](docs/speed.md) has the time and memory that many plans took.
- [demo/main.stet](demo/main.stet) goes through two days, and shows how to carry on after each refusal.
- [AGENTS.md](AGENTS.md) is for anyone who changes the package.
