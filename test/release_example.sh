#!/bin/sh
# Releases a new program that has README.md's example as its main code. A caller's release proves
# some of the package's claims again, so it can fail while the package's own proofs pass.

set -eu
. test/support/callers.sh

# Prints the code in README.md's blocks, from number $1 to number $2.
blocks() {
  awk -v first="$1" -v last="$2" '
    /^```/ { inside = ($0 == "```stet"); number += inside; next }
    inside && number >= first && number <= last
  ' README.md
}

# The first block is a whole program, and the others go at the end of its main.
{ blocks 1 1 | sed '$d'; blocks 2 99; echo "}"; } > "$scratch/example.stet"
release_and_run example "may use Random" < "$scratch/example.stet" > "$scratch/printed"
test "$(head -n 1 "$scratch/printed")" = "166737379325 schedules"
grep -q '^still to come: ' "$scratch/printed"

# The first block also runs by itself.
blocks 1 1 > "$scratch/example/src/main.stet"
(cd "$scratch/example" && stet run) > "$scratch/printed"
test "$(head -n 1 "$scratch/printed")" = "166737379325 schedules"
