# Notes

## Open questions about the spec
None.

## What must always hold
1. I'm only prompted inside an open window, and never during a blackout or a snooze. The app's part is to pass, on every call, the later of the current time and the end of any snooze, unless that snooze is a blackout in the plan.
2. I'm never prompted twice within the gap, even when the first prompt came before a redraw.
3. I get exactly the count that was asked for, and each part of the day gets its quota.
4. Every valid schedule is as likely as any other, and the number of them is exact, with or without a limit on silence. Under a limit, that comes before keeping the times that a blackout misses.
5. If the count can't fit, I'm told the largest that can. A plan that has a valid schedule is never refused.
6. A redraw changes only the future.
7. I never go longer than the limit, in open time, without a prompt, however often my day is redrawn. If that can't be kept, the plan is refused with an exact number.
8. Once I've blocked out a span, I'm never prompted during it, by that call or by a later redraw of the plan, even if the call was refused.
9. A program that adds the package as README.md says can be released, whichever calls it uses.

## Other rules
- A quota that's out of reach is refused, and never waived, even if a snooze or a blackout put it there.
- A count that's too small has its own refusal, which gives the smallest count that fits.
- `block_out` only keeps times that were a valid way to finish the plan as it stood. Others are drawn again even if the blackout misses them, such as times that are too close to a prompt that went out late, or in a blackout whose call was refused.
- No plan is refused for its cost.
- A week in milliseconds takes under ten seconds if it's open from 07:30 to 12:00 and 13:00 to 22:00 each day, and has 35 or 70 prompts, no quotas or an exact and equal one for each day, a gap of 10, 15, 30 or 60 minutes, and no limit on silence or a multiple of 5 minutes up to 6 hours. Any other week may take longer.
- In minutes, with 08:00 to 22:00 open and an exact quota for each day, 30 days of 10 prompts (gap 15, limit 120) and 90 days of 5 (gap 60, limit 240) take under ten seconds and 1 GB. 180 such days of 5 take under a minute and 4 GB.
- A time that's in `sent` twice counts as two prompts.
- A new time always comes after every prompt in `sent`, even if `from` is earlier than some of them.
- The current silence is judged even when the whole count has been sent, or `from` is past the last window.
- A count is an Int. Minimums that would need more prompts than the largest Int are refused as a quota that can't be met, and a limit that would is refused as too short.
- A silence can be longer than the largest Int, so a limit is an i128, and the smallest one is always exact.
