// Turns a plan into a sorted list of the time that's open, and budgets for runs of that list.
//
// A *budget* is what's left of a quota. A *limit* is always the plan's limit on silence.

part specs/layout, proofs/layout, proofs/ticks

import ../moments { Count, Gap, Plan, Quota, Silence, Span }
import ./rules { Schedule }

pub type Layout {
  // The open time that's left, in order. No stretch is empty or overlaps another, and each is
  // wholly inside or wholly outside each quota's part.
  pub readonly stretches: List<Span>,
  pub readonly gap: Gap,
  // There's one for each of the plan's quotas.
  pub readonly budgets: List<Budget>,
  // How many prompts were already sent, in all and in each quota's part.
  pub readonly sent: Size,
  pub readonly sent_by_quota: List<Count>,
  pub readonly longest_silence: Silence?,
  // The open ticks from the start of each stretch on, and then a 0.
  pub readonly ticks_left: List<i128>,
  // The open ticks from the start of the current silence on, even those that are too early to use.
  pub readonly all_ticks: i128,
}
  claim are_in_order(@stretches)
  claim every budget in @budgets { budget.first <= budget.end <= @stretches.size }
  claim @sent_by_quota.size == @budgets.size
  claim every i, budget in @budgets { @sent_by_quota[i] + budget.at_least <= Int.max_value() }
  claim are_ticks_from_each(@ticks_left, @stretches)
  claim 0 <= ticks_from(@stretches, start_of(@stretches, 0)) <= @all_ticks < 1 << 64

// The fewest and the most new prompts that the stretches from `first` up to, but not including,
// `end` can have.
pub data Budget { first: Size, end: Size, at_least: Count, at_most: Count }

pub fn Budget.allows(self, prompts: Int) -> Bool { @at_least <= prompts <= @at_most }

pub fn Layout.new(plan: Plan, sent: [Int], from: Int) -> Layout {
  claim result.is_for(plan, sent, from)
  claim every time: Int {
    is_covered(result.stretches, time)
      == (rules.is_open(plan, time) and rules.is_future(sent, from, plan.gap, time))
  }

  // The layout and the plan have just the same schedules.
  claim every schedule: Schedule {
    if schedule.times.size <= Int.max_value() {
      result.allows(schedule.times) == rules.is_allowed(plan, sent, from, schedule.times)
    }
  } by {
    allows_the_same(result, plan, sent, from, schedule.times)
  }

  claim every count: Count { result.fits(count) == rules.fits(plan, sent, from, count) }

  // They still do with any other limit on silence.
  claim every longest: Silence {
    every count: Count {
      result.fits_with(count, longest) == rules.fits_with(plan, sent, from, count, longest)
    }
  } by {
    fits_the_same_with(result, plan, sent, from, count, longest)
  }

  // They still do if their minimums are lowered.
  claim every i, had in result.sent_by_quota {
    every at_least: Count {
      result.can_meet(i, at_least) == rules.can_meet(plan, sent, from, i, had + at_least)
    }
  } by {
    can_meet_the_same(result, plan, sent, from, i, at_least)
  }

  claim never panics

  open = open_stretches(plan)
  stretches = from_on(open, earliest_time(sent, from, plan.gap))
  sent_by_quota: List<Count> = plan.quotas.map(quota => sent.count(time => quota.part.has(time)))
  budgets =
    List.filled_by(plan.quotas.size, i => budget_for(plan.quotas[i], sent_by_quota[i], stretches))

  // Each budget is what's left of its quota.
  prove every i, quota in plan.quotas {
    is_budget_for(budgets[i], quota, sent, sent_by_quota[i], stretches)
  }

  since = sent.max() else Int.min_value()

  // That's where the plan's rules start the current silence too.
  prove since == rules.silent_since(sent)
  silent = from_on(open, since)
  proof silence_covers_stretches(silent, stretches, plan, since)
  Layout {
    stretches,
    gap: plan.gap,
    budgets,
    sent: sent.size,
    sent_by_quota,
    longest_silence: plan.longest_silence,
    ticks_left: ticks_from_each(stretches),
    all_ticks: ticks_from_each(silent)[0],
  }
}

pub fn Layout.with_longest_silence(self, longest_silence: Silence?) -> Layout {
  claim identical(result, Layout { ..self, longest_silence })

  Layout { ..self, longest_silence }
}

// Returns the closed time between a tick in one stretch and a tick in the same or a later one.
pub fn Layout.closed_between(self, first: Size, last: Size) -> i128 {
  claim result == closed_from(@stretches, first) - closed_from(@stretches, last)

  on_the_clock = i128(@stretches[last].start) - @stretches[first].start
  on_the_clock - (@ticks_left[first] - @ticks_left[last])
}

// Lowers the minimum of the budget at `index`, and takes away the minimums after it and the limit
// on silence.
pub fn Layout.with_minimums_up_to(self, index: Size, at_least: Count) -> Layout {
  require index < @budgets.size, at_least <= @budgets[index].at_least
  claim result.sent == @sent
  claim every schedule: Schedule {
    result.allows(schedule.times) == @allows_up_to(index, at_least, schedule.times)
  }

  var lowered = @with_longest_silence(none)
  for edit budget in lowered.budgets[index + 1..] { budget.at_least = 0 }
  lowered.budgets[index].at_least = at_least
  lowered
}

// Returns the first time that isn't before `from`, or less than a gap after the latest prompt.
fn earliest_time(sent: [Int], from: Int, gap: Gap) -> Int {
  claim every time: Int {
    if time < Int.max_value() { (time >= result) == rules.is_future(sent, from, gap, time) }
  }

  latest = sent.max() else return from

  // A gap that reaches past the largest Int closes every window.
  max(from, latest.checked_add(gap) else Int.max_value())
}

// Leaves out the time that's before `start`.
fn from_on(spans: [Span], start: Int) -> List<Span> {
  proved require are_in_order(spans)
  claim are_in_order(result)
  claim every time: Int {
    is_covered(result, time) == (is_covered(spans, time) and time >= start)
  }

  claim every cut: Int {
    if is_cut_at(spans, cut) { is_cut_at(result, cut) }
  }

  var rest = copy spans[spans.partition_point(span => span.end <= start)..]
  if rest.first() is some(first) and first.start < start { rest[0] = Span { ..first, start } }
  rest
}

fn ticks_from_each(spans: [Span]) -> List<i128> {
  proved require are_in_order(spans)
  claim are_ticks_from_each(result, spans)

  var ticks = List.filled(spans.size + 1, i128(0))
  for at, span in reverse spans {
    proof ticks_in_stretch(spans, at, span.start)
    ticks[at] = ticks[at + 1] + span.end - span.start
  }

  ticks
}

// A part that has already had more than its maximum just gets no more.
fn budget_for(quota: Quota, sent: Count, stretches: [Span]) -> Budget {
  proved require are_in_order(stretches)

  // A caller's release has to prove this of a Layout, and can't find it from `Layout.new` alone.
  claim result.first <= result.end <= stretches.size

  Budget {
    first: stretches.partition_point(stretch => stretch.start < quota.part.start),
    end: stretches.partition_point(stretch => stretch.start < quota.part.end),
    at_least: max(quota.at_least - sent, 0),
    at_most: if quota.at_most is some(most) { max(most - sent, 0) } else { Int.max_value() },
  }
}

fn open_stretches(plan: Plan) -> List<Span> {
  claim are_in_order(result)
  claim every time: Int { is_covered(result, time) == rules.is_open(plan, time) }

  claim every quota in plan.quotas {
    is_cut_at(result, quota.part.start) and is_cut_at(result, quota.part.end)
  }

  subtract(Cover(plan.windows), Cover(plan.blackouts), quota_edges(plan.quotas))
}

fn quota_edges(quotas: [Quota]) -> Set<Int> {
  claim every quota in quotas { result.has(quota.part.start) and result.has(quota.part.end) }

  var edges = Set<Int>()
  for quota in quotas {
    edges.add(quota.part.start)
    edges.add(quota.part.end)
  }

  edges
}

// Returns the time that's open and not closed, split at each of the cuts.
fn subtract(open: Cover, closed: Cover, cuts: Set<Int>) -> List<Span> {
  claim are_in_order(result)
  claim every time: Int {
    is_covered(result, time)
      == (is_covered(open.spans, time) and not is_covered(closed.spans, time))
  }

  claim every cut in cuts { is_cut_at(result, cut) }

  edges = in_order(open.edges(), closed.edges(), cuts.keys())

  // Every place where something changes is an edge.
  prove has_edges_of(edges, open.spans) and has_edges_of(edges, closed.spans)
  prove every cut in cuts { edges.has(cut) }
  if edges.is_empty() { return [] }

  var stretches = List<Span>()
  for i in 1..edges.size {
    invariant every time: Int {
      is_covered(stretches, time)
        == (time < edges[i - 1]
          and is_covered(open.spans, time)
          and not is_covered(closed.spans, time))
    }

    // Nothing changes between one edge and the next, so the first tick speaks for them all.
    start = edges[i - 1]

    // That holds for the open time.
    proof same_between_edges(open.spans, edges, start, edges[i])

    // It holds for the closed time too.
    proof same_between_edges(closed.spans, edges, start, edges[i])
    if open.has(start) and not closed.has(start) {
      add_stretch(edit stretches, Span { start, end: edges[i] }, cuts)
    }
  }

  stretches
}

// Joins a span to the last stretch if they touch, unless there's a cut between them.
fn add_stretch(edit stretches: List<Span>, span: Span, cuts: Set<Int>) {
  proved require are_in_order(stretches), span.start < span.end
  proved require every stretch in stretches { stretch.end <= span.start }
  proved require every cut in cuts {
    is_cut_at(stretches, cut) and (cut <= span.start or cut >= span.end)
  }

  claim are_in_order(stretches)
  claim every stretch in stretches { stretch.end <= span.end }
  claim every cut in cuts { is_cut_at(stretches, cut) }
  claim every time: Int {
    is_covered(stretches, time) == (is_covered(old stretches, time) or span.has(time))
  }

  if stretches.last() is some(last) and last.end == span.start and not cuts.has(span.start) {
    stretches[stretches.size - 1] = Span { start: last.start, end: span.end }
  } else {
    stretches.push(span)
  }
}

// Merges three lists, with no repeats.
fn in_order(a: [Int], b: [Int], c: [Int]) -> List<Int> {
  claim every j in 0..result.size {
    every i in 0..j { result[i] < result[j] }
  }

  claim every time: Int {
    result.has(time) == (a.has(time) or b.has(time) or c.has(time))
  }

  var times = a + b + c
  times.sort()
  times.dedup()
  times
}

// The union of some spans, as their sorted starts and their sorted ends.
type Cover { starts: List<Int>, ends: List<Int>, spans: ProofOnly<List<Span>> }
  claim @starts.is_sorted() and is_permutation(@starts, @spans.map(span => span.start))
  claim @ends.is_sorted() and is_permutation(@ends, @spans.map(span => span.end))

fn Cover.new(spans: [Span]) -> Cover {
  claim result.spans == spans

  Cover {
    spans: proof_only(spans),
    starts: spans.map(span => span.start).sorted(),
    ends: spans.map(span => span.end).sorted(),
  }
}

fn Cover.edges(self) -> List<Int> {
  claim has_edges_of(result, @spans)

  @starts + @ends
}

// A time is covered if more spans have started by then than have ended.
fn Cover.has(self, time: Int) -> Bool {
  claim result == is_covered(@spans, time)

  started = @starts.partition_point(start => start <= time)
  ended = @ends.partition_point(end => end <= time)
  proof count_up_to(@starts, started, time)
  proof count_up_to(@ends, ended, time)
  prove started == @spans.map(span => span.start).count(start => start <= time)
  prove ended == @spans.map(span => span.end).count(end => end <= time)
  proof started_less_ended(@spans, time)
  started > ended
}
