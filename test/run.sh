#!/bin/sh
# Tests the output and exit codes of the built program, $PROGRAM. It runs in an empty folder.
set -eu

# Runs a command, saves what it prints in the files out and err, and checks its exit code.
expect_exit() {
  expected_code=$1
  shift
  code=0
  "$@" > out 2> err || code=$?
  if [ "$code" != "$expected_code" ]; then
    echo "$*: expected exit code $expected_code, but got $code: $(cat err)"
    exit 1
  fi
}

expect_text() {
  grep -qF -- "$2" "$1" || { echo "expected '$2' in $1, but got: $(cat "$1")"; exit 1; }
}

echo 'pattern main { forever { launch spark(heading: random(0, 360), speed: 1) } } pattern spark {}' > fight

# Separate runs of one seed agree to the last digit, and another seed doesn't.
expect_exit 0 "$PROGRAM" run fight --show positions --seed 5
mv out first
expect_exit 0 "$PROGRAM" run fight --show positions --seed 5
cmp first out
expect_exit 0 "$PROGRAM" run fight --show positions --seed 6
if cmp -s first out; then echo "two seeds gave the same run"; exit 1; fi

expect_exit 2 "$PROGRAM" run missing
expect_text err 'no such file or folder'

expect_exit 0 "$PROGRAM" --help
expect_text out usage

# Every example runs at both ends of the difficulty.
for example in "$(dirname "$0")"/../examples/*.sparks; do
  expect_exit 0 "$PROGRAM" run "$example" --difficulty 0
  expect_exit 0 "$PROGRAM" run "$example" --difficulty 1
done
