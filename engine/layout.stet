// Turns a plan's windows and blackouts into a sorted list of the time that's open.

import ../moments { Gap, Plan, Span }

pub data Layout {
  // The open time, in order. No stretch is empty or overlaps another.
  stretches: List<Span>,
  gap: Gap,
}

pub fn Layout.new(plan: Plan) -> Layout {
  Layout { stretches: open_stretches(plan), gap: plan.gap }
}

fn open_stretches(plan: Plan) -> List<Span> {
  windows = Cover(plan.windows)
  blackouts = Cover(plan.blackouts)
  var edges = windows.edges() + blackouts.edges()
  edges.sort()
  edges.dedup()

  // Nothing changes between one edge and the next, so the first tick speaks for them all.
  var stretches = List<Span>()
  for i in 1..edges.size {
    start = edges[i - 1]
    if not windows.has(start) or blackouts.has(start) { continue }
    if stretches.last() is some(last) and last.end == start {
      stretches[stretches.size - 1] = Span { start: last.start, end: edges[i] }
    } else {
      stretches.push(Span { start, end: edges[i] })
    }
  }

  stretches
}

// The union of some spans, as their sorted starts and their sorted ends.
type Cover { starts: List<Int>, ends: List<Int> }

fn Cover.new(spans: [Span]) -> Cover {
  Cover {
    starts: spans.map(span => span.start).sorted(),
    ends: spans.map(span => span.end).sorted(),
  }
}

fn Cover.edges(self) -> List<Int> { @starts + @ends }

// A time is covered if more spans have started by then than have ended.
fn Cover.has(self, time: Int) -> Bool {
  @starts.partition_point(start => start <= time) > @ends.partition_point(end => end <= time)
}
