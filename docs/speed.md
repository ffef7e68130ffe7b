# What plans cost
[README.md](../README.md#speed) has the promises about speed, and what to do about a costly plan. This page has the measurements, which were made by hand.

## With no limit on silence
The cost doesn't depend on how many ticks the windows hold, apart from the size of the numbers. It grows with the number of windows, steeply with the count, and exponentially with how many quotas overlap at one time, unless they start together or end together. There's no built-in limit, so bound those if they come from strangers. These plans are all in milliseconds:

| Plan | To count and draw |
|-|-|
| A day with 3 windows, 2 quotas and 5 prompts | 0.15 ms |
| A day with 1,000 windows and 20 prompts | 0.1 s |
| A day with 20 windows and 200 prompts | 0.7 s |
| A day with 1 window and 1,000 prompts | 11 s |
| A year with a quota of exactly 5 for each day | 0.15 s |
| The same year with quotas of at most 5 | 1.2 s, and 280 MB |
| A day with 10 prompts, and a quota of at most 4 for the 4 hours from each quarter hour | 0.5 s, and 170 MB |
| The same with a quota from every fifth minute | More than 7 GB |
| 90 days with 450 prompts that can fall on any day | 5 s, and 1.6 GB |

## With a limit on silence
A limit on silence costs more, and the cost grows more steeply with the count, since a silence that runs through the night ties each day to the next. What's most costly is many breaks of different lengths that are shorter than the gap, with many prompts and a limit that isn't far above the gap. Then the cost can grow exponentially with those breaks. Rounding windows and blackouts to whole minutes holds it down, and making the tick a minute does far more. Refusals and `smallest_limit` count no schedules, so they cost far less: a few milliseconds for a year of days, though refusing a limit below the gap took 5 s with 10,000 windows. These are in milliseconds too, with the slowest limit that was tried:

| Plan with a limit | To count and draw |
|-|-|
| A day with 3 windows, 3 quotas and 10 prompts | 4 ms |
| A week with 1 window and exactly 5 prompts each day | 45 ms |
| That week with 3 windows a day, which repeat or are on whole minutes | 1.6 s |
| The same with 14 breaks that all differ by odd milliseconds, and a gap of 1 hour | 0.3 s |
| The same with a gap of 2 hours | 7 s |
| The same with a gap of 2.5 hours and a limit just under 3 | 20 s, and 1.8 GB |
| 30 days with 1 window and exactly 5 prompts each day | 3.4 s |
| A day with 20 uneven windows and 20 prompts | 2.6 s |

## Weeks with a limit on silence
Every week that README.md promises in ten seconds was measured, and the slowest took 4 s. More prompts cost more, and so do a gap and a limit that aren't round numbers. These weeks are open from 07:30 to 12:00 and from 13:00 to 22:00, and have no quotas. Only the first is promised.

| Week | In milliseconds | In minutes |
|-|-|-|
| 70 prompts, a gap of 10 minutes and a limit of 165 | 3 s, and 700 MB | 0.2 s, and 90 MB |
| 70 prompts, a gap of 11 and a limit of 167 | 12 s, and 1.9 GB | 0.2 s, and 90 MB |
| 140 prompts, a gap of 10 and a limit of 90 | 9 s, and 2 GB | 0.3 s, and 200 MB |

## Long studies with a limit on silence
In milliseconds, these can use all the memory there is, so make the tick a minute and give each day a quota, as README.md describes. These studies are open from 08:00 to 22:00, and have an exact quota for each day, apart from the last:

| Study | In milliseconds | In minutes |
|-|-|-|
| 30 days of 10 prompts, a gap of 15 minutes and a limit of 120 | 7 s, and 2.3 GB | 0.2 s, and 90 MB |
| 60 days of 5 prompts, a gap of 60 and a limit of 240 | 3 s, and 530 MB | 0.1 s, and 90 MB |
| The same with a limit of 250 | 10 s, and 2.3 GB | 0.1 s, and 90 MB |
| 90 days with the limit of 240 | 13 s, and 1.8 GB | 0.2 s, and 180 MB |
| 180 days | More than 7 GB | 0.7 s, and 630 MB |
| 365 days | Not tried | 2 s, and 2.6 GB |
| 60 days with 300 prompts that can fall on any day | Not tried | 8 s, and 4.9 GB |

Even in minutes, twice the days take about four times the memory.

## Blocking out
`block_out` costs about as much as a redraw. But with no limit on silence, keeping the times counts no schedules, and takes under a millisecond for a year's prompts.
