# Notes

## What must always hold
1. I'm only prompted inside an open window, and never during a snooze or a blackout. A span that I've blocked out stays blocked in every later redraw of the plan, even if the call was refused. The app's part is to pass, on every call, the later of the current time and the end of any snooze, unless that snooze is a blackout in the plan.
2. I'm never prompted twice within the gap, even when the first prompt came before a redraw.
3. I get exactly the count that was asked for, and each part of the day gets its quota. Neither is waived, even if a snooze or a blackout puts it out of reach.
4. I never go longer than the limit, in open time, without a prompt, however often my day is redrawn.
5. A plan that has no valid schedule is refused with an exact number, such as the largest count that can fit. A plan that has one is never refused, whatever it costs.
6. Every valid schedule is as likely as any other, and the number of them is exact, with or without a limit on silence. Under a limit, that comes before keeping the times that a blackout misses.
7. A redraw changes only the future. A new time comes after every prompt in `sent`, even if `from` is earlier than some of them.
8. A program that adds the package as README.md says can be released, whichever calls it uses.

## Other rules
- A time that's in `sent` twice counts as two prompts.
- The current silence is judged even when the whole count has been sent, or `from` is past the last window.
- A count is an Int. Minimums that would need more prompts than the largest Int are refused as a quota that can't be met, and a limit that would is refused as too short.
- A silence can be longer than the largest Int, so a limit is an i128, and the smallest one is always exact.
