// Says what a state means, and shows that its two choices lead to just the schedules that it has.

part of counting

// With `had` more prompts before them, the times come to `left`, and keep each of the limits.
spec fn keeps(stretches: [Span], left: Int, limits: [Limit], had: Int, times: [Int]) -> Bool {
  had + times.size == left and every limit in limits {
    limit.at_least <= had + count_before(stretches, limit.end, times) <= limit.at_most
  }
}

spec fn is_kept(state: State?, stretches: [Span], times: [Int]) -> Bool {
  state is some(known) and keeps(stretches, known.left, known.limits, 0, times)
}

// Each bound of the others is matched or beaten by a limit with the same end.
spec fn are_as_strict(limits: [Limit], others: [Limit]) -> Bool {
  every other in others {
    (any limit in limits { limit.end == other.end and limit.at_least >= other.at_least })
      and any limit in limits { limit.end == other.end and limit.at_most <= other.at_most }
  }
}

spec fn has_ends_of(limits: [Limit], others: [Limit]) -> Bool {
  every limit in limits {
    any other in others { other.end == limit.end }
  }
}

// `next` is what's left to do once `state` has had a prompt.
spec fn follows_prompt(state: State, next: State?) -> Bool {
  (if next is some(after) {
    after.left == state.left - 1 and has_ends_of(after.limits, state.limits)
  })
    and every stretches: List<Span> {
      every schedule: Schedule {
        is_kept(next, stretches, schedule.times)
          == keeps(stretches, state.left, state.limits, 1, schedule.times)
      }
    }
}

// `next` is what's left to do once `state` has moved on to a stretch where some limits start.
spec fn follows_move(state: State, at: Int, starting: [Limit], next: State?) -> Bool {
  limits = state.limits + starting
  (if next is some(after) {
    after.left == state.left
      and has_ends_of(after.limits, limits)
      and every limit in after.limits { limit.end > at }
  })
    and every stretches: List<Span> {
      every schedule: Schedule {
        if count_before(stretches, at, schedule.times) == 0
            and every limit in limits { limit.end >= at } {
          is_kept(next, stretches, schedule.times)
            == keeps(stretches, state.left, limits, 0, schedule.times)
        }
      }
    }
}

proof fn moving_stays_current(
  layout: Layout,
  starting: [List<Limit>],
  at: Int,
  state: State,
  next: State,
) {
  require are_starting(starting, layout), 0 <= at <= layout.stretches.size
  require are_current(state.limits, at - 1, layout.stretches),
    follows_move(state, at, starting[at], next)
  claim are_current(next.limits, at, layout.stretches)
}
