// What the tests share when they call the package. The model has its own file, since it mustn't.

import big { Nat }
import ../moments { Plan }
import ./model { span }

// It's open from 08:00 to 22:00, in minutes, and has no quotas and no limit on silence.
pub fn plain_day() -> Plan { Plan { windows: [span(480, 1320)], count: 5, gap: 60 } }

pub fn total(plan: Plan, sent: [Int] = [], from: Int = Int.min_value()) -> Text {
  plan.schedules(sent, from).total().decimal()
}

// Returns the schedule at each position, and checks that there are as many as the total.
pub fn listed(plan: Plan, sent: [Int] = [], from: Int = Int.min_value()) -> List<List<Int>> {
  schedules = plan.schedules(sent, from)
  var all = List<List<Int>>()
  while schedules.get(Nat.from_u64(u64(all.size))) is some(times) { all.push(times) }
  expect schedules.total() == Nat.from_u64(u64(all.size))
  all
}

// Shortens a total that has too many digits to write out.
pub fn abridged(total: Nat) -> Text {
  digits = total.decimal()
  "{digits.size} digits: {digits.first_bytes(12)}..{digits.last_bytes(12)}"
}
