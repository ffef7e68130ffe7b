#!/bin/sh
# Releases a new program for each of the package's calls. Which claims a caller has to prove again,
# and which facts it has for that, depend on the calls that it makes. Run this from the package's top.

set -eu
. test/support/callers.sh

tried=""
failed=""

# Takes a call's name, code that makes it and prints true, and the grant that it needs, if any.
check() {
  call=$1 code=$2
  shift 2
  tried="$tried $call "
  imports=$(echo "$code" | grep -o -w -E 'big|random' | sed 's/^/import /')
  printed=$(release_and_run "$(echo "$call" | tr A-Z. a-z_)" "$@" <<STET
$imports
import diary/moments { Plan, Span }

fn small_plan() -> Plan {
  Plan { windows: [Span { start: 0, end: 8 }], count: 2, gap: 2, longest_silence: 3 }
}

fn main() {
  $code
}
STET
  ) || true
  if [ "$printed" != true ]; then failed="$failed $call"; fi
}

grant="may use Random"
check Span.has 'Console.print("{small_plan().windows[0].has(7)}")'
check Plan.draw 'Console.print("{small_plan().draw().size == 2}")' "$grant"
check Plan.redraw 'Console.print("{small_plan().redraw([2], 3) == [5]}")' "$grant"
check Plan.block_out 'var plan = small_plan()
  Console.print("{plan.block_out(Span { start: 8, end: 9 }, [], 0, [3, 5]) == [3, 5]}")' "$grant"
check Plan.smallest_limit 'Console.print("{small_plan().smallest_limit() == 3}")'
check Plan.schedules 'Console.print("{small_plan().schedules([2], 3).from == 3}")'
check Schedules.total 'Console.print("{small_plan().schedules().total().to_u64() == 3}")'
check Schedules.get 'Console.print("{small_plan().schedules().get(big.Nat.zero()) is some([2, 5])}")'
check Schedules.draw 'Console.print("{small_plan().schedules().draw().size == 2}")' "$grant"
check Schedules.draw_seeded 'var rng = random.new(1)
  Console.print("{small_plan().schedules().draw_seeded(edit rng).size == 2}")'

for call in $(sed -n 's/^pub fn \([A-Za-z_.]*\).*/\1/p' moments.stet); do
  case $tried in
    *" $call "*) ;;
    *) echo "no program here calls $call"; exit 1 ;;
  esac
done

if [ -n "$failed" ]; then
  echo "these calls didn't give a release that works:$failed"
  exit 1
fi
