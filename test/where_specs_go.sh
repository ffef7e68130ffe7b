#!/bin/sh
# Prints each declaration that isn't where AGENTS.md says it goes, and fails if there are any.

set -eu

# Takes a pattern for the start of a declaration, and the files to look in.
declared() {
  kind=$1
  shift
  grep -H -n -E "^(pub |internal )?($kind) " "$@" || true
}

misplaced=$(
  declared 'spec fn|proof fn' *.stet engine/*.stet
  declared 'fn|inline fn|proof fn' specs/*.stet engine/specs/*.stet |
    grep -v '^specs/moments.stet:[0-9]*:pub proof fn ' || true
  declared 'fn|inline fn|spec|type|data|const' proofs/*.stet engine/proofs/*.stet
)

echo "$misplaced"
test -z "$misplaced"
