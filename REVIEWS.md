# Reviews

## 2027-01-07, at 09dcbb1
I found no wrong schedule, wrong total or panic. One promise about speed doesn't hold.

### What I tried
All of it was through a separate program that adds the package as README.md says.
- The README's example and the demo.
- 12,000 random plans of up to 90 ticks, with overlapping windows, blackouts and quotas, limits on silence, and sent prompts. They were placed at both ends of an Int, around 0 and in Unix milliseconds. 3,544 had schedules, and each total matched a separate tick-by-tick count. The rest were rightly refused.
- `block_out` with blackouts in the future, in the past and outside every window, with and without a limit, and after a late prompt, a snooze and a new window.
- About 700 weeks with a limit on silence, timed. Also a year's refusals and smallest limits, loose limits on long plans, 100,000 windows, and ten years of daily quotas. A week with exactly five prompts each day always took under a second.

### Bugs
1. **A week with ordinary windows can take over 20 seconds and 3 GB.**
   - Input: in milliseconds, seven days that each have the windows of the README's example, 07:30 to 12:00 and 13:00 to 22:00. The count is 70, the gap 10 minutes and the limit on silence 165 minutes, with no quotas or blackouts. Call `plan.schedules()` and draw once.
   - Right answer: a schedule in under ten seconds. NOTES.md says "A week with ordinary windows takes under ten seconds", and excepts only many uneven breaks. This week has one break a day, always the same hour.
   - What it did: it took 20 s and 27 s in two runs, and 3.3 GB, which would end a phone app. With a gap of 15 and a limit of 170 it took 12 s. The same week takes 0.16 s with no limit, 0.6 s with a quota of exactly 10 for each day, and 3.3 s in minutes.
   - The ticket that set the ten seconds spoke only of exactly five prompts each day, so the owner may have meant less than NOTES.md says. README.md has no timing for a week with a limit and no daily quotas.

### For the owner to decide
These follow from what README.md or NOTES.md says, and could still hurt a user.
1. **Under a limit on silence, `block_out` moves times that the blackout misses,** though its ticket says to give them back. This is the open question in NOTES.md. With a limit of 240 on the ticket's day, case 1 (900 to 960) moved them in 967 of 2,000 calls. So did case 2's blackout from 400 to 600, which is wholly in the past, in 924 of 2,000.
2. **A plan doesn't remember a snooze that was only given as `from`.** On the ticket's day, with a prompt sent at 500, snooze until 840 and have [850, 930, 1000, 1200] to come. At 620, block out 900 to 960, and pass the current time as `from`. That put a prompt inside the snooze in 1,838 of 2,000 calls. README.md calls `from` "the current time or the end of a snooze", and only suggests making the snooze a blackout for the sake of silence. To keep rule 1, a caller has to pass the later of the two on every call, or add that blackout.
3. **Nothing stops a plan from using all the memory.** Sixty days of 08:00 to 22:00 in milliseconds, with exactly five prompts each day, a gap of 1 hour and a limit of 4, took 55 s and 6.2 GB. README.md's table stops at 30 days, and 4.6 s. Its day with a quota from every fifth minute passed 7 GB in 8 s, when I stopped it.
