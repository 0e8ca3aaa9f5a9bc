#!/bin/sh
# Plays each of the 96 moors by its hints from 300 sets of marks, and reads every sentence back.
# Run it from the project's top when the hints' words change. It works on a copy of the project.
set -e
copy=$(mktemp -d)
trap 'rm -rf "$copy"' EXIT
git ls-files | tar -cf - -T - | tar -xf - -C "$copy"
cd "$copy"
sed -i 's/^const sets_per_moor = .*/const sets_per_moor = 300/' site/src/explain.tests
grep -q '^const sets_per_moor = 300$' site/src/explain.tests
stet test site/src/explain.tests --only "on every moor" --optimized
