# Reviews

## 2027-01-07, at 09dcbb1
I found no wrong schedule, wrong total or panic. One promise about speed doesn't hold.

### What I tried
All of it was through a separate program that adds the package as README.md says.
- The README's example and the demo.
- 12,000 random plans of up to 90 ticks, with overlapping windows, blackouts and quotas, limits on silence, and sent prompts. They were placed at both ends of an Int, around 0 and in Unix milliseconds. 3,544 had schedules, and each total matched a separate tick-by-tick count. The rest were rightly refused.
- `block_out` with blackouts in the future, in the past and outside every window, with and without a limit, and after a late prompt, a snooze and a new window.
- About 700 weeks with a limit on silence, timed. Also a year's refusals and smallest limits, loose limits on long plans, 100,000 windows, and ten years of daily quotas. A week with exactly five prompts each day always took under a second.

### Bugs
1. **A week with ordinary windows can take over 20 seconds and 3 GB.**
   - Input: in milliseconds, seven days that each have the windows of the README's example, 07:30 to 12:00 and 13:00 to 22:00. The count is 70, the gap 10 minutes and the limit on silence 165 minutes, with no quotas or blackouts. Call `plan.schedules()` and draw once.
   - Right answer: a schedule in under ten seconds. NOTES.md says "A week with ordinary windows takes under ten seconds", and excepts only many uneven breaks. This week has one break a day, always the same hour.
   - What it did: it took 20 s and 27 s in two runs, and 3.3 GB, which would end a phone app. With a gap of 15 and a limit of 170 it took 12 s. The same week takes 0.16 s with no limit, 0.6 s with a quota of exactly 10 for each day, and 3.3 s in minutes.
   - The ticket that set the ten seconds spoke only of exactly five prompts each day, so the owner may have meant less than NOTES.md says. README.md has no timing for a week with a limit and no daily quotas.

### For the owner to decide
These follow from what README.md or NOTES.md says, and could still hurt a user.
1. **Under a limit on silence, `block_out` moves times that the blackout misses,** though its ticket says to give them back. This is the open question in NOTES.md. With a limit of 240 on the ticket's day, case 1 (900 to 960) moved them in 967 of 2,000 calls. So did case 2's blackout from 400 to 600, which is wholly in the past, in 924 of 2,000.
2. **A plan doesn't remember a snooze that was only given as `from`.** On the ticket's day, with a prompt sent at 500, snooze until 840 and have [850, 930, 1000, 1200] to come. At 620, block out 900 to 960, and pass the current time as `from`. That put a prompt inside the snooze in 1,838 of 2,000 calls. README.md calls `from` "the current time or the end of a snooze", and only suggests making the snooze a blackout for the sake of silence. To keep rule 1, a caller has to pass the later of the two on every call, or add that blackout.
3. **Nothing stops a plan from using all the memory.** Sixty days of 08:00 to 22:00 in milliseconds, with exactly five prompts each day, a gap of 1 hour and a limit of 4, took 55 s and 6.2 GB. README.md's table stops at 30 days, and 4.6 s. Its day with a quota from every fifth minute passed 7 GB in 8 s, when I stopped it.

## 2027-01-07, second review, at 04224c2
I found no wrong schedule, wrong number or panic. But a program that adds the package and draws from it can't be released.

### What I tried
I looked where the first review didn't, again through separate programs that add the package.
- Shipping a caller with `stet release`, and a caller that only draws by a seed, which runs with no grant as README.md says.
- 3,000 small days played from start to end, with prompts that went out early, late or never, repeated blackouts, and the demo's way of carrying on after a refusal. That made 25,032 calls of `redraw` and `block_out`, and 4,568 refusals. Every answer, refusal, position and smallest limit agreed with a separate list of all the schedules.
- The odds after three blackouts in a row, by the system's randomness, with no limit on silence and with two limits. Each had 60,000 tries, and fell evenly.
- 5,000 tasks drawing from one `Schedules`. Every draw was different, and kept the gap and the limit between its prompts.
- Studies of 6 to 180 days, with five to ten prompts a day, timed. Four totals for 30 to 90 days with a limit matched a separate count. One prompt in each 90-minute block took at most 0.02 s for 30 days, with or without a limit.

### Bugs
1. **A program that uses the package can't be released, even the README's example.**
   - Input: run `stet new app tool`, and remove its sample rules and tests. In it, run `stet add PATH/TO/moments diary/moments`, and add `may use Random` as README.md says. Make the README's example its src/main.stet, and run `stet release`.
   - Right answer: a release in out/. SPEC.md asks for "a package that other programs import", and a release is how a Stet program ships.
   - What it did: it built nothing, and ended with `release: FAILED: the claim at deps/diary.moments/engine/layout.stet:25 isn't proved`. The reason given is that the search reached its limit in `Layout.new`. The caller's `stet prove` fails there too.
   - A main that only calls `plan.draw()` or `plan.smallest_limit()` fails in the same way. One that makes a plan and calls nothing is released.
   - These didn't help: `--fresh`, `--thorough`, `--no-tests`, copying proofs/found/ to the caller, marking the package `trusted`, and adding the archive from `stet publish`. That command passes, but prints five `malformed-claim` errors, and warns that callers will have to prove the claims that they rely on.
   - It doesn't show from inside this repository, where `stet prove --fresh --thorough`, `stet release` and `stet release demo/main.stet` all pass. So do the caller's `stet run`, `stet build` and `stet prove deps`. I saw no sign that the claim is false.
   - The caller of `plan.draw()` is released with the package at c3f60b8, before the limit on silence was added, and fails with it at 4fb20e7.

### For the owner to decide
1. **A long study with a limit on silence runs out of memory even in whole minutes.** This adds to the first review's third point, which was in milliseconds. Take 08:00 to 22:00 each day, in minutes, with a quota of exactly five each day, a gap of 60 and a limit of 240.
   - 90 days took 17 s and 6 GB. With no limit they take 0.01 s, and a plain tick-by-tick count in Python gave the same total in 0.2 s.
   - 180 days had reached 14 GB after 53 s, when I stopped it.
   - 30 days of ten prompts, with a gap of 15 and a limit of 120, took 11 s and 2.4 GB. Python's count took 0.13 s.
   - README.md warns that a limit's cost grows steeply with the count, so I haven't called this a bug. But its one remedy is to round to whole minutes, and these plans already are.
