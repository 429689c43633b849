#!/bin/sh
# Checks that the built program, $PROGRAM, searches gathered sparks about as fast as spread ones.
set -eu

# Runs the program, saves what it prints in the file out, and prints its seconds of processor time.
seconds_for() {
  ("$PROGRAM" "$@" > out; times > spent)
  awk -F '[ms ]+' 'NR == 2 { print $1 * 60 + $2 + $3 * 60 + $4 }' spent
}

# Takes a script, what to write for PLACE in it to gather its sparks, and a command with options.
# A busy machine can slow any one run, so this has a few tries.
expect_as_fast() {
  echo "$1" | sed "s/PLACE/x: random(0, 240), y: random(0, 60)/" > spread
  echo "$1" | sed "s/PLACE/$2/" > gathered
  place=$2
  shift 2
  for _ in 1 2 3 4; do
    spread=$(seconds_for "$@" spread)
    gathered=$(seconds_for "$@" gathered)
    if awk "BEGIN { exit !($gathered <= 2 * $spread) }"; then return; fi
  done

  echo "$* took $gathered s with '$place', and $spread s with the sparks spread"
  exit 1
}

# The boss gathers about 1,500 sparks and throws them away. The player has to dodge the bolt.
thrower='
pattern main {
  forever {
    launch bolt(speed: 2)
    repeat 120 as t {
      repeat 12 { launch spark(delay: 120 - t, heading: random(-60, 60), PLACE) }
      wait 1
    }
    wait 30
  }
}
pattern bolt {}
pattern spark(delay) { wait delay accelerate to 3 }'
expect_as_fast "$thrower" 'x: x' survey -d 1 --seed 1
printf 'difficulty 1, seed 1: room 20 or more\ndifficulty 1: passed 1 of 1, worst seed 1\n' | cmp - out

# The boss heaps up 12,000 sparks, and the player never has to move.
heap='pattern main { forever { repeat 20 { launch b(PLACE) } } } pattern b {}'
expect_as_fast "$heap" 'x: x' dodge --roomiest
grep -qx '# room 20 or more' out

# Sparks needn't be alike to be gathered. These fill a speck, a blob or a line, differ in size,
# or drift apart.
blob='x: 120 + random(0, 1), y: 60 + random(0, 1)'
for place in \
  'x: 120 + random(0, 0.01), y: 60 + random(0, 0.01)' \
  "$blob" \
  'x: 115 + random(0, 10), y: 55 + random(0, 10)' \
  'x: 120 + random(0, 3)' \
  "$blob, size: random(0, 4)" \
  'heading: random(0, 360), speed: random(0, 0.01)'
do
  expect_as_fast "$heap" "$place" dodge --size 16 --frames 300
done

# These circle the boss together, buzz where they are, or are all new on every frame.
for script in \
  'pattern main { accelerate 2 forever { repeat 20 { launch b(PLACE) } turn 6 } }
   pattern b { forever { turn 6 } }' \
  'pattern main { forever { repeat 20 { launch b(heading: random(0, 360), speed: 2, PLACE) } } }
   pattern b { forever { turn 90 } }' \
  'pattern main { forever { repeat 3000 { launch b(PLACE) } } } pattern b { vanish }'
do
  expect_as_fast "$script" 'x: x + random(0, 1), y: y + random(0, 1)' dodge --size 16 --frames 300
done
