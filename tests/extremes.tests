// The claims are about calls that return, so these look for a panic, where the numbers are as large
// as an Int.

import big { Nat }
import random
import ../moments { Count, Plan, Quota, Schedules, Span }
import ./model { span }

// A number that's near 0, near either end of an Int, or anywhere.
fn odd_number(edit rng: random.Rng) -> Int {
  match rng.below(4) {
    0 => Int.min_value() + rng.below(6)
    1 => Int.max_value() - rng.below(6)
    2 => rng.between(-5, 5)
    else => Int.wrap(rng.next())
  }
}

fn odd_count(edit rng: random.Rng) -> Count {
  if rng.chance(0.7) { rng.below(3) } else { max(odd_number(edit rng), 0) }
}

fn odd_span(edit rng: random.Rng) -> Span {
  (a, b) = (odd_number(edit rng), odd_number(edit rng))
  span(min(a, b), max(a, b))
}

fn odd_quota(edit rng: random.Rng) -> Quota {
  (a, b) = (odd_count(edit rng), odd_count(edit rng))
  at_most = if rng.chance(0.5) { some(max(a, b)) } else { none }
  Quota { part: odd_span(edit rng), at_least: min(a, b), at_most }
}

// The count stays small, since counting takes longer for each prompt that fits.
fn odd_plan(edit rng: random.Rng) -> Plan {
  Plan {
    windows: List.filled_by(rng.between(1, 3), _ => odd_span(edit rng)),
    blackouts: List.filled_by(rng.below(2), _ => odd_span(edit rng)),
    quotas: List.filled_by(rng.below(3), _ => odd_quota(edit rng)),
    count: rng.below(5),
    gap: max(odd_number(edit rng), 1),
  }
}

fn expect_draws_in_order(schedules: Schedules, edit rng: random.Rng) {
  last = schedules.total().checked_sub(Nat.from_u64(1)) else panic("there's a schedule")
  earliest = schedules.get(Nat.zero()) else panic("0 is a position")
  latest = schedules.get(last) else panic("the last position has a schedule")
  expect earliest <= schedules.draw_seeded(edit rng) <= latest
  expect schedules.get(schedules.total()) is none
}

test "a plan with extreme numbers is drawn or refused" (seed: u64) {
  var rng = random.new(seed)
  for _ in 0..30 {
    plan = odd_plan(edit rng)
    sent = List.filled_by(rng.below(2), _ => odd_number(edit rng))
    from = if rng.chance(0.5) { Int.min_value() } else { odd_number(edit rng) }
    schedules = plan.schedules(sent, from) catch _ { continue }
    expect_draws_in_order(schedules, edit rng)

    smallest = plan.smallest_limit(sent, from)
    for longest in [1, max(smallest - 1, 1), smallest, 2 * smallest, i128.max_value()] {
      limited = Plan { ..plan, longest_silence: longest }
      if longest < smallest {
        expect limited.schedules(sent, from) fails _
      } else {
        expect_draws_in_order(limited.schedules(sent, from), edit rng)
      }
    }
  }
}

test "a limit that calls for a huge count is refused at once" {
  plan = Plan { windows: [span(0, 1 << 60)], count: 5, gap: 2, longest_silence: 4 }
  expect plan.draw() fails :too_few(288_230_376_151_711_743)
  expect Plan { ..plan, count: 1 << 60 }.draw() fails :too_many(576_460_752_303_423_488)
  expect Plan { ..plan, gap: 5 }.draw() fails :limit_too_short(5)
}

test "minimums as large as an Int get their exact refusals" {
  most = Int.max_value()
  halves = [
    Quota { part: span(Int.min_value(), 0), at_least: most - 1 },
    Quota { part: span(0, most), at_least: 1 },
  ]

  plan = Plan { windows: [span(Int.min_value(), most)], count: 5, gap: 1, quotas: halves }
  expect plan.draw() fails :too_few(most)

  // There's room for both of these, but no count is large enough.
  more = [halves[0], Quota { ..halves[1], at_least: 2 }]
  expect Plan { ..plan, quotas: more }.draw() fails :quota_unmet(1, 1)
}
