#!/bin/sh
# Releases a new program that has README.md's example as its main code. A caller's release proves
# some of the package's claims again, so it can fail while the package's own proofs pass.

set -eu
. test/support/callers.sh

sed -n '/^```stet$/,/^```$/p' README.md | grep -v '^```' > "$scratch/example.stet"
release_and_run example "may use Random" < "$scratch/example.stet" > "$scratch/printed"
test "$(head -n 1 "$scratch/printed")" = "166737379325 schedules"
