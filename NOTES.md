# Notes

## Open questions about the spec
- **Does "a week within ten seconds" cover a week with any windows?** I took it to mean ordinary ones, since a limit's cost can grow exponentially with uneven breaks. With three windows a day that repeat or are on whole minutes, each week that was tried took under 2 s. With 14 breaks that all differ by odd milliseconds, it's up to 7 s with a gap of 2 hours, and 20 s with a gap of 2.5 hours and a limit just under 3. Its answer is still exact, and it isn't refused.

## What must always hold
1. I'm only prompted inside an open window, and never during a blackout or a snooze.
2. I'm never prompted twice within the gap, even when the first prompt came before a redraw.
3. I get exactly the count that was asked for, and each part of the day gets its quota.
4. Every valid schedule is as likely as any other, and the number of them is exact, with or without a limit on silence.
5. If the count can't fit, I'm told the largest that can. A plan that has a valid schedule is never refused.
6. A redraw changes only the future.
7. I never go longer than the limit, in open time, without a prompt, however often my day is redrawn. If that can't be kept, the plan is refused with an exact number.

## Other rules
- A quota that's out of reach is refused, and never waived, even if a snooze or a blackout put it there.
- A count that's too small has its own refusal, which gives the smallest count that fits.
- No plan is refused for its cost.
- A time that's in `sent` twice counts as two prompts.
- A new time always comes after every prompt in `sent`, even if `from` is earlier than some of them.
- The current silence is judged even when the whole count has been sent, or `from` is past the last window.
- A count is an Int. Minimums that would need more prompts than the largest Int are refused as a quota that can't be met, and a limit that would is refused as too short.
- A silence can be longer than the largest Int, so a limit is an i128, and the smallest one is always exact.
