# Notes

## Open questions about the spec
- **What should happen to a quota that a snooze or a blackout has put out of reach,** such as "one in the morning" after a snooze until noon? For now the plan is refused, with the quota and the minimum that it can still have. The caller decides whether to lower it.
- **What if the quotas need more prompts than the count?** The spec asks for the largest count that fits, but a caller who fell back on that would prompt far more than was asked. This case has a refusal of its own, which gives the smallest count.
- **Should a plan that's too costly to count be refused?** For now there's no limit, so it can use up the caller's memory. Writing "at most 4 in any 4 hours" as a quota from every fifth minute takes more than 7 GB for one day. The alternative is a limit that the caller sets, with a refusal of its own, which would be an exception to rule 5.

## What must always hold
1. I'm only prompted inside an open window, and never during a blackout or a snooze.
2. I'm never prompted twice within the gap, even when the first prompt came before a redraw.
3. I get exactly the count that was asked for, and each part of the day gets its quota.
4. Every valid schedule is as likely as any other, and the number of them is exact.
5. If the count can't fit, I'm told the largest that can. A count that can fit is never refused.
6. A redraw changes only the future.

## Other rules
- A time that's in `sent` twice counts as two prompts.
- A new time always comes after every prompt in `sent`, even if `from` is earlier than some of them.
- A quota is judged before the count. If neither can be met, the refusal names the quota.
- A count is an Int. Minimums that would need more prompts than the largest Int are refused as a quota that can't be met.
