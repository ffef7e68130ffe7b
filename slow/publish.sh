#!/bin/sh
# Publishes the package to a scratch folder. `stet publish` passes even when it can't prove the
# claims for importers, so this reads what it prints. Run this from the package's top.

set -eu
. test/support/callers.sh

# Publishing also writes package.proved beside the source, so it's done in a copy.
cp -R "$package" "$scratch/moments"
cd "$scratch/moments"
stet publish "$scratch/published" moments 1.0 > "$scratch/printed" 2>&1 || status=$?
cat "$scratch/printed"
test "${status:-0}" = 0
! grep -q -e 'error:' -e '^ *why ' -e 'will have to prove' "$scratch/printed"
