// Builds plans that run for several days. It isn't a .tests file, since the programs in test/ and
// slow/ use it too.

import ../moments { Count, Plan, Quota, Silence, Span }

pub const minutes_per_day = 1440

// Its methods take their times and lengths in minutes, and give them back in ticks.
pub data Calendar { days: Size, ticks_per_minute: Int, first_midnight: Int = 0 }

pub fn in_minutes(days: Size) -> Calendar { Calendar { days, ticks_per_minute: 1 } }

pub fn in_milliseconds(days: Size) -> Calendar { Calendar { days, ticks_per_minute: 60_000 } }

// Repeats a span for each day.
pub fn Calendar.each_day(self, start: Int, end: Int) -> List<Span> {
  List.filled_by(@days, day => {
    midnight = @first_midnight + @ticks(day * minutes_per_day)
    Span { start: midnight + @ticks(start), end: midnight + @ticks(end) }
  })
}

pub fn Calendar.daily_quotas(self, daily: Count) -> List<Quota> {
  exact_quotas(@each_day(0, minutes_per_day), daily)
}

pub fn exact_quotas(parts: [Span], count: Count) -> List<Quota> {
  parts.map(part => Quota { part, at_least: count, at_most: count })
}

// It's open from 08:00 to 22:00, and has an exact quota for each day.
pub fn Calendar.study(self, daily: Count, gap: Int, longest: Int? = none) -> Plan {
  Plan {
    windows: @each_day(480, 1320),
    quotas: @daily_quotas(daily),
    count: @days * daily,
    gap: @ticks(gap),
    longest_silence: @limit(longest),
  }
}

// It's open from 07:30 to 12:00 and from 13:00 to 22:00, and has no quotas.
pub fn Calendar.with_lunch_breaks(self, count: Count, gap: Int, longest: Int? = none) -> Plan {
  Plan {
    windows: @each_day(450, 720) + @each_day(780, 1320),
    count,
    gap: @ticks(gap),
    longest_silence: @limit(longest),
  }
}

fn Calendar.ticks(self, minutes: Int) -> Int { minutes * @ticks_per_minute }

fn Calendar.limit(self, longest: Int?) -> Silence? { Silence(@ticks(try longest)) }
