# Reference
This page has every call, and the corner cases. Start with [README.md](../README.md) if you haven't used the package.

## Calls
| Call | What it returns |
|-|-|
| `plan.draw()` | The times of a schedule, in order. |
| `plan.redraw(sent, from)` | Just the new times that finish a schedule. None is before `from`, the starting time. |
| `plan.block_out(blackout, sent, from, to_come)` | The times that are now to come, in order, after adding a blackout to the plan. See [Blocking out a span](#blocking-out-a-span). |
| `plan.schedules()`, `plan.schedules(sent, from)` | All that `draw` and `redraw` choose among. Keep it to draw many times from one plan. |
| `plan.smallest_limit()`, `plan.smallest_limit(sent, from)` | The smallest `longest_silence` that the plan's count can keep, whatever limit it has now. It's refused if there's no schedule even without one. |
| `schedules.total()` | Their exact number, as a `big.Nat`. |
| `schedules.get(position)` | The one at that position in dictionary order, or none. |
| `schedules.draw()` | One of them, by the system's randomness. |
| `schedules.draw_seeded(edit rng)` | One of them, by a `random.Rng`, so that a seed repeats it. This needs no grant, but whoever knows the seed can predict it, and it can't reach more schedules than there are seeds. |

**For `from`, on every call, pass the later of the current time and the end of any snooze, unless that snooze is a blackout in the plan.** A plan doesn't remember an earlier call's `from`, so passing the current time during any other snooze can put a prompt inside it.

## Refusals
A plan with no valid schedule is refused, and the package never changes it to fit. It gets the first of these that applies.

| Refusal | Meaning |
|-|-|
| `:quota_unmet(quota, largest)` | No count meets the quotas, even with no limit on silence. `quota` is the index of the first whose minimum is out of reach, given those before it, and `largest` is the minimum that it could have. |
| `:limit_too_short(smallest)` | No count keeps the limit on silence, and `smallest` is the smallest limit that some count could keep. That may not be the plan's own count. |
| `:too_many(largest)` | The count can't fit, and `largest` is the largest that can, with the limit in force. |
| `:too_few(smallest)` | The quotas, the limit or the prompts already sent call for more than the count, and `smallest` is the smallest that fits. |

The numbers in a refusal are exact. A count that's reported fits, and no larger one does for `:too_many`, or smaller one for `:too_few`. Given every maximum and the minimums before it, a quota could have the minimum that's reported, but no more.

## Plans, and the prompts that were sent
- A tick is any Int, in any unit, so Unix milliseconds work. Write a window that crosses midnight with an end past 24:00.
- Two prompts may be exactly `gap` apart. Windows, blackouts and quotas can be in any order, and can overlap.
- Prompts in `sent` count toward the count, the quotas and the numbers in a refusal. They don't have to obey the plan, since it may have changed. A part that has already had its maximum, or more, gets no new prompts.
- To keep the gap from yesterday's last prompt without counting it, call `redraw([], max(from, last + gap))`, where `from` follows the rule above. With a limit on silence, give that plan only today's windows. Its first silence runs from their first open tick, and not from `last`, and the wait counts toward it. If it shouldn't, also black out the time from `last` until then.
- A span that ends before it starts, a negative count, a gap or a limit on silence below 1, or a quota whose minimum is above its maximum is a caller's mistake, and panics where it's made.

## Blocking out a span
`block_out` spares an app from booking its notifications again when a new blackout misses them. `sent` is as in `redraw`, and `to_come` has the times that were drawn earlier and haven't been sent, in order. For `from`, as on every call, pass the later of the current time and the end of any snooze, unless that snooze is a blackout in the plan.

- If none of those times is in the blackout or before `from`, they come back as they are, with the two exceptions below. Otherwise the call is a redraw of the plan with that blackout, with the same refusals.
- The blackout includes its start and not its end. It can be empty, in the past, or outside every window.
- The plan has the blackout afterwards, even if the call is refused, and nothing else in it changes. After a refusal, cancel the old times, change the plan as the refusal suggests, and redraw.
- **Times that don't fit the plan are drawn again,** even if the blackout misses them. They might be too close to a prompt that went out late, or in an earlier blackout.
- **Under a limit on silence, times that are missed can still move,** so compare the answer with what you booked. A blackout shortens silences, and so can allow schedules that the limit ruled out. To keep all schedules equally likely, the times move to one of those just as often as a redraw would pick one. If the blackout allows nothing new, they stay. Take a 14-hour day with a gap of an hour, four prompts to come and a one-hour blackout that misses them. They move about 1 time in 10 with a limit of 6 hours, and 45 times in 100 with one of 4 hours.
- The odds stay even only if `to_come` was drawn from the plan as it stands. So after any other change, such as a new window or a snooze that ends early, call `redraw`.

## The longest silence
A *silence* is the number of open ticks from one prompt up to, but not including, the next. The open time before the first prompt is one too, and so is the open time from the last prompt on. If a plan has a `longest_silence`, none is longer than that limit.

- Closed time, such as a night or a blackout, neither adds to a silence nor ends it. A part whose quota is full is still open.
- The gap is measured on the clock, so the limit may be smaller than it.
- In a redraw, silences that ended with a sent prompt aren't judged. The current one runs from the latest sent prompt, or from the first open tick if there's none.
- Open time before `from` counts, so redrawing never restarts a silence. If a snooze shouldn't count, add it as a blackout too, as README.md's example does, and keep it there for later redraws.
