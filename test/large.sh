#!/bin/sh
# Runs each command of the built program, $PROGRAM, on more than a real fight asks for.
set -eu
examples="$(dirname "$0")/../examples"

# 200,000 projectiles, each of which runs its script on every frame.
cat > swarm <<'END'
pattern main {
  repeat 200000 as i { launch gnat(x: random(0, 240), y: random(0, 100), heading: i, speed: 0.1) }
}
pattern gnat { forever { turn 3 } }
END
"$PROGRAM" run swarm --frames 60 --show counts > out
grep -qx 'frame 60: 200001 alive (main 1, gnat 200000)' out
"$PROGRAM" dodge swarm --frames 30 > route
grep -q '^frame 30 at 120,210 ' route

# Each command stops at the cap, whether the projectiles come over many frames or in one.
printf 'frame 0 at 120,210\nframe 60 at 120,210\n' > still
for body in 'forever { launch main }' 'repeat 1000000000 { launch main }'; do
  echo "pattern main { $body }" > flood
  for command in 'run flood' 'dodge flood' 'replay flood still'; do
    code=0
    "$PROGRAM" $command > out 2> err || code=$?
    [ "$code" = 2 ]
    grep -q 'more than 1,000,000 projectiles' err
  done
done

# Searches with these options, and replays the route, which takes them from its heading.
dodge_and_replay() {
  script="$examples/$1.sparks"
  frames=$2
  shift 2
  "$PROGRAM" dodge "$script" --frames "$frames" "$@" > route
  "$PROGRAM" replay "$script" route --show counts > out
  grep -qx "survived to frame $frames" out
}

dodge_and_replay spirals 7200 --difficulty 0.75 --seed 3
dodge_and_replay pinwheel 600 --difficulty 1 --grid 1 --speed 1.3 --size 2
dodge_and_replay curtains 1800 --seed -9 --speed 3 --player 0.5,239
