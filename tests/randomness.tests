// Each way of drawing has to reach all of a real plan's schedules, and favor none of them.

import big { Nat }
import random
import ../moments { Plan, Quota, Schedules, Silence }
import ./model { span }

type Way = plan_draw | plan_redraw | schedules_draw | schedules_draw_seeded

// The README's day without its limit on silence, with this many ticks to a minute.
fn readme_day(minute: Int) -> Plan {
  Plan {
    windows: [span(450 * minute, 720 * minute), span(780 * minute, 1320 * minute)],
    count: 5,
    gap: 60 * minute,
    quotas: [Quota { part: span(0, 720 * minute), at_least: 1, at_most: 2 }],
  }
}

// All that a way of drawing should choose among. A redraw follows one prompt and a snooze.
fn choices(way: Way, minute: Int) -> Schedules {
  if way is not :plan_redraw { return readme_day(minute).schedules() }
  readme_day(minute).schedules([500 * minute], 600 * minute)
}

fn draw(way: Way, schedules: Schedules, edit rng: random.Rng) -> List<Int> {
  match way {
    :plan_draw => schedules.plan.draw()
    :plan_redraw => schedules.plan.redraw(schedules.sent, schedules.from)
    :schedules_draw => schedules.draw()
    :schedules_draw_seeded => schedules.draw_seeded(edit rng)
  }
}

fn at(schedules: Schedules, position: Nat) -> List<Int> {
  schedules.get(position) else panic("the position is below the total")
}

test "a day's total takes one random word in minutes, and two in milliseconds" {
  expect readme_day(1).schedules().total().decimal() == "467649255000"
  expect readme_day(60_000).schedules().total().limbs.size == 2
  expect choices(:plan_redraw, 60_000).total().limbs.size == 2
}

test "draws fall evenly over all of a day's schedules" {
  way = each(Way.all)
  schedules = choices(way, each(1, 60_000))

  // The first schedule in each eighth of the dictionary order.
  firsts = List.filled_by(8, i => at(schedules, schedules.total().mul(Nat.from_u64(u64(i))).shr(3)))
  var hits = List.filled(8, 0), drawn = Set<List<Int>>(), rng = random.new(1)
  for _ in 0..8 * 40 {
    times = draw(way, schedules, edit rng)
    hits[firsts.count(first => first <= times) - 1] += 1
    drawn.add(times)
  }

  // With 7 degrees of freedom, a fair draw exceeds 41 less than once in a million runs. Two
  // repeats among so many schedules are rarer still.
  expect F64(hits.sum(count => (count - 40) * (count - 40))) / 40.0 < 41.0
  expect drawn.size >= 8 * 40 - 1
}

// Gives out the bytes that a test has put in it, and no others.
shared type ScriptedRandom { unused: List<u8> = [] }

ScriptedRandom is Random {
  fn below(edit self, _n: Int) -> Int { panic("a draw only asks for bytes") }

  fn bytes(edit self, n: Int) -> List<u8> {
    given = copy @unused[..n]
    @unused.remove_range(0, n)
    given
  }
}

fn ScriptedRandom.add(edit self, words: [u64]) {
  for word in words { @unused.extend(word.le_bytes()) }
}

// A sample can't show that one bit in a hundred is lost, so this tries each of them.
test "every bit of the system's randomness picks a schedule" with Random = ScriptedRandom {} {
  way = each(Way.plan_draw, :plan_redraw, :schedules_draw)
  schedules = choices(way, each(1, 60_000))
  total = schedules.total()
  last = total.checked_sub(Nat.from_u64(1)) else panic("there's a schedule")
  single_bits = List.filled_by(last.bit_length(), bit => Nat.from_u64(1).shl(bit))

  var rng = random.new(1)
  for position in single_bits + [Nat.zero(), last] {
    // The total is the first number that's too large, so it's thrown away.
    Random.add(total.limbs + position.low_limbs(total.limbs.size))
    expect draw(way, schedules, edit rng) == at(schedules, position)
    expect Random.unused.is_empty()
  }
}

test "every bit of a generator's words picks a schedule" (seed: u64) {
  schedules = readme_day(each(1, 60_000)).schedules()
  total = schedules.total()
  var rng = random.new(seed), same = random.new(seed)
  for _ in 0..10 {
    var position = copy total
    while position.compare(total) >= 0 {
      words = List.filled_by(total.limbs.size, _ => same.next())
      position = Nat.from_limbs(words).low_bits(total.bit_length())
    }

    expect schedules.draw_seeded(edit rng) == at(schedules, position)
  }
}

// Tries every schedule that could have been drawn with every number that the call could then draw,
// so the odds are exact. Under the limits, a blackout can both allow schedules and rule some out.
test "after a span is blocked out, all schedules are equally likely"
    with Random = ScriptedRandom {} {
  longest_silence: Silence? = each(none, some(3), some(4), some(5))
  (sent, from): (List<Int>, Int) = each(([], 0), ([0], 2))
  plan = Plan { windows: [span(0, 9)], count: sent.size + 2, gap: 2, longest_silence }
  start = each(0..9)
  blackout = span(start, start + each(0, 1, 3))

  :schedules(before) = model.outcome(plan, sent, from) else panic("the plan has a schedule")
  :schedules(after) = model.outcome(Plan { ..plan, blackouts: [blackout] }, sent, from)
    else panic("the blackout leaves a schedule")

  var hits = Map<List<Int>, Int>()
  for to_come in before {
    for position in 0..after.size {
      Random.unused = copy u64(position).le_bytes()[..]
      var blocked = copy plan
      hits.increment(blocked.block_out(blackout, sent, from, to_come))
    }
  }

  expect hits == Map.of(after, times => (times, before.size))
}
