// Turns a plan into a sorted list of the time that's open, and limits on runs of that list.

import ../moments { Count, Gap, Plan, Quota, Span }

pub data Layout {
  // The open time that's left, in order. No stretch is empty or overlaps another, and each is
  // wholly inside or wholly outside each quota's part.
  stretches: List<Span>,
  gap: Gap,
  // What's left of each of the plan's quotas.
  limits: List<Limit>,
  // How many prompts were already sent, in all and in each quota's part.
  sent: Count,
  sent_by_quota: List<Count>,
}

// Bounds on the number of prompts in the stretches from `first` up to, but not including, `end`.
pub data Limit { first: Size, end: Size, at_least: Count, at_most: Count }

pub fn Limit.allows(self, prompts: Int) -> Bool { @at_least <= prompts <= @at_most }

pub fn Layout.new(plan: Plan, sent: [Int], from: Int) -> Layout {
  stretches = open_stretches(plan, too_early(sent, from, plan.gap))
  sent_by_quota: List<Count> = plan.quotas.map(quota => sent.count(time => quota.part.has(time)))
  limits =
    List.filled_by(plan.quotas.size, i => limit_for(plan.quotas[i], sent_by_quota[i], stretches))
  Layout { stretches, gap: plan.gap, limits, sent: sent.size, sent_by_quota }
}

// Returns the time that's before `from`, or less than a gap after the latest prompt.
fn too_early(sent: [Int], from: Int, gap: Gap) -> Span {
  latest = sent.max() else return Span { start: Int.min_value(), end: from }

  // A gap that reaches past the largest Int closes every window.
  Span { start: Int.min_value(), end: max(from, latest.checked_add(gap) else Int.max_value()) }
}

// A part that has already had more than its maximum just gets no more.
fn limit_for(quota: Quota, sent: Count, stretches: [Span]) -> Limit {
  Limit {
    first: stretches.partition_point(stretch => stretch.start < quota.part.start),
    end: stretches.partition_point(stretch => stretch.start < quota.part.end),
    at_least: max(quota.at_least - sent, 0),
    at_most: if quota.at_most is some(most) { max(most - sent, 0) } else { Int.max_value() },
  }
}

fn open_stretches(plan: Plan, past: Span) -> List<Span> {
  windows = Cover(plan.windows)
  blackouts = Cover(plan.blackouts + [past])
  cuts = Set.of(plan.quotas.flat_map(quota => [quota.part.start, quota.part.end]))
  var edges = windows.edges() + blackouts.edges() + cuts.keys()
  edges.sort()
  edges.dedup()

  // Nothing changes between one edge and the next, so the first tick speaks for them all.
  var stretches = List<Span>()
  for i in 1..edges.size {
    start = edges[i - 1]
    if not windows.has(start) or blackouts.has(start) { continue }
    if stretches.last() is some(last) and last.end == start and not cuts.has(start) {
      stretches[stretches.size - 1] = Span { start: last.start, end: edges[i] }
    } else {
      stretches.push(Span { start, end: edges[i] })
    }
  }

  stretches
}

// The union of some spans, as their sorted starts and their sorted ends.
type Cover { starts: List<Int>, ends: List<Int> }

fn Cover.new(spans: [Span]) -> Cover {
  Cover {
    starts: spans.map(span => span.start).sorted(),
    ends: spans.map(span => span.end).sorted(),
  }
}

fn Cover.edges(self) -> List<Int> { @starts + @ends }

// A time is covered if more spans have started by then than have ended.
fn Cover.has(self, time: Int) -> Bool {
  @starts.partition_point(start => start <= time) > @ends.partition_point(end => end <= time)
}
