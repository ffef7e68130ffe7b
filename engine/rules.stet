// Says what a valid schedule is, and checks one against the plan as the caller gave it. Nothing
// here depends on how schedules are counted or drawn.

import ../moments { Plan, Quota }

pub spec fn is_open(plan: Plan, time: Int) -> Bool {
  (any window in plan.windows { window.start <= time < window.end })
    and every blackout in plan.blackouts { time < blackout.start or time >= blackout.end }
}

// The times are in order, and every two of them are at least the gap apart.
pub spec fn is_spaced(times: [Int], gap: Int) -> Bool {
  every j in 0..times.size {
    every i in 0..j { times[j] - times[i] >= gap }
  }
}

pub spec fn meets(quota: Quota, times: [Int]) -> Bool {
  inside = times.count(time => quota.part.start <= time < quota.part.end)
  inside >= quota.at_least and if quota.at_most is some(most) { inside <= most } else { true }
}

pub spec fn is_valid(plan: Plan, times: [Int]) -> Bool {
  times.size == plan.count
    and (every time in times { is_open(plan, time) })
    and is_spaced(times, plan.gap)
    and every quota in plan.quotas { meets(quota, times) }
}

pub fn passes(plan: Plan, times: [Int]) -> Bool {
  claim result == is_valid(plan, times)

  times.size == plan.count
    and times.all(time => plan.windows.any(window => window.has(time)))
    and times.all(time => not plan.blackouts.any(blackout => blackout.has(time)))
    and keeps_gap(times, plan.gap)
    and plan.quotas.all(quota => keeps_quota(quota, times))
}

fn keeps_quota(quota: Quota, times: [Int]) -> Bool {
  claim result == meets(quota, times)

  inside = times.count(time => quota.part.has(time))
  quota.at_least <= inside <= (quota.at_most else inside)
}

fn keeps_gap(times: [Int], gap: Int) -> Bool {
  require gap >= 1
  claim result == is_spaced(times, gap)

  for i in 1..times.size {
    invariant is_spaced(times[..min(i, times.size)], gap)

    if i128(times[i]) - times[i - 1] < gap { return false }
  }

  true
}
