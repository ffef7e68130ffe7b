// Decides whether a count fits, without counting schedules. The time that it takes doesn't depend
// on the count, so a count that's far too large is refused at once.

import ../moments { Count, Refusal }
import ./layout { Layout }

// Says why a layout has no schedule of `count` prompts, or returns none if it has one.
pub fn refusal(layout: Layout, count: Count) -> Refusal? {
  largest = most_prompts(layout, count)
  if largest < count { :too_many(largest) } else { none }
}

// Returns the largest count that fits, up to a ceiling, by placing each prompt as early as it can
// go.
fn most_prompts(layout: Layout, ceiling: Count) -> Count {
  var placed = 0, earliest = i128(Int.min_value())
  for stretch in layout.stretches {
    first = max(earliest, stretch.start)
    if first >= stretch.end { continue }
    taken = Int(min((stretch.end - 1 - first) / layout.gap + 1, ceiling - placed))
    placed += taken
    earliest = first + i128(taken) * layout.gap
  }

  placed
}
