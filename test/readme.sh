#!/bin/sh
# Checks that the commands in README.md print what it shows, with the built program, $PROGRAM.
set -eu
project="$(cd "$(dirname "$0")/.." && pwd)"
mkdir tmp
ln -s "$PROGRAM" tmp/sparks
ln -s "$project/examples" examples

# A session is an indented block, from its first `$` on. Blank lines aren't compared.
awk '/^    \$ / { inside = 1 } /^[^ ]/ { inside = 0 } inside && NF { print substr($0, 5) }' \
  "$project/README.md" > shown
grep -q '^\$ tmp/sparks replay ' shown

# README.md shows no exit codes, and its survey is one that fails.
sed -n 's/^\$ //p' shown | while read -r command; do
  echo "\$ $command"
  sh -c "$command" 2>&1 | grep . || true
done > printed
diff shown printed
