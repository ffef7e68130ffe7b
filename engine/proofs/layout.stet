// Lemmas that tie a layout to its plan.

part of layout

proof fn count_up_to(times: [Int], split: Int, limit: Int) {
  require 0 <= split <= times.size
  require every i, time in times { (time <= limit) == (i < split) }
  claim times.count(time => time <= limit) == split
}

proof fn started_less_ended(spans: [Span], time: Int) {
  claim spans.map(span => span.start).count(start => start <= time)
      - spans.map(span => span.end).count(end => end <= time)
    == spans.count(span => span.start <= time < span.end)
}

spec fn has_edges_of(edges: [Int], spans: [Span]) -> Bool {
  every span in spans { edges.has(span.start) and edges.has(span.end) }
}

proof fn same_between_edges(spans: [Span], edges: [Int], start: Int, end: Int) {
  require has_edges_of(edges, spans)
  require every edge in edges { edge <= start or edge >= end }
  claim every time in start..end { is_covered(spans, time) == is_covered(spans, start) }
}

// `at` is the first stretch that doesn't start before the cut.
spec fn is_first_from(stretches: [Span], at: Int, cut: Int) -> Bool {
  0 <= at <= stretches.size and every i, stretch in stretches { (stretch.start < cut) == (i < at) }
}

proof fn count_before_cut(stretches: [Span], at: Int, cut: Int, times: [Int]) {
  require are_in_order(stretches), is_cut_at(stretches, cut), is_first_from(stretches, at, cut)
  require every time in times { is_covered(stretches, time) }
  claim count_before(stretches, at, times) == times.count(time => time < cut)
}

proof fn quota_keeps_limit(
  stretches: [Span],
  quota: Quota,
  limit: Limit,
  sent: [Int],
  times: [Int],
) {
  require are_in_order(stretches), every time in times { is_covered(stretches, time) }
  require is_cut_at(stretches, quota.part.start), is_cut_at(stretches, quota.part.end)
  require is_first_from(stretches, limit.first, quota.part.start)
  require is_first_from(stretches, limit.end, quota.part.end)
  require rules.meets(quota, sent, times), times.size <= Int.max_value()
  require limit.at_least
    == max(quota.at_least - sent.count(time => quota.part.start <= time < quota.part.end), 0)
  require limit.at_most
    == if quota.at_most is some(most) {
      max(most - sent.count(time => quota.part.start <= time < quota.part.end), 0)
    } else {
      Int.max_value()
    }

  claim keeps_limit(stretches, limit, times)

  // The times in the part are those before its end, less those before its start.
  count_before_cut(stretches, limit.end, quota.part.end, times)
  count_before_cut(stretches, limit.first, quota.part.start, times)
}
