#!/bin/sh
# Runs each command of the built program, $PROGRAM, on more than a real fight asks for.
set -eu
. "$(dirname "$0")/helpers.sh"
examples="$(dirname "$0")/../examples"

# 200,000 projectiles, each of which runs its script on every frame.
cat > swarm <<'END'
pattern main {
  repeat 200000 as i { launch gnat(x: random(0, 240), y: random(0, 100), heading: i, speed: 0.1) }
}
pattern gnat { forever { turn 3 } }
END
"$PROGRAM" run swarm --frames 60 --show counts > out
grep -qx 'frame 60: 200001 alive (main 1, gnat 200000)' out
"$PROGRAM" dodge swarm --frames 30 > route
grep -q '^frame 30 at 120,210 ' route

# Each command stops at the cap, whether the projectiles come over many frames or in one.
printf 'frame 0 at 120,210\nframe 60 at 120,210\n' > still
for body in 'forever { launch main }' 'repeat 1000000000 { launch main }'; do
  echo "pattern main { $body }" > flood
  for command in 'run flood' 'dodge flood' 'replay flood still'; do
    expect_exit 2 "$PROGRAM" $command
    expect_text err 'more than 1,000,000 projectiles'
  done
done

# Searches with these options, and replays the route, which takes them from its heading.
dodge_and_replay() {
  script="$examples/$1.sparks"
  frames=$2
  shift 2
  "$PROGRAM" dodge "$script" --frames "$frames" "$@" > route
  "$PROGRAM" replay "$script" route --show counts > out
  grep -qx "survived to frame $frames" out
}

dodge_and_replay spirals 7200 --difficulty 0.75 --seed 3
dodge_and_replay pinwheel 600 --difficulty 1 --grid 1 --speed 1.3 --size 2
dodge_and_replay curtains 1800 --seed -9 --speed 3 --player 0.5,239

# The most seeds that a survey takes.
cat > gate <<'END'
pattern main {
  let gap = random(60, 180)
  repeat 61 as i { if abs(4 * i - gap) > 6 { launch brick(x: 4 * i, y: 150, speed: 6) } }
}
pattern brick {}
END
expect_exit 1 "$PROGRAM" survey gate -d 1 --seeds -499..500 --need 4 --frames 16 --speed 4 --grid 12
[ "$(grep -c '^difficulty 1, seed ' out)" = 1000 ]
grep -qx 'difficulty 1, seed 2: room 3, tightest on frame 15' out

# With the room added to the player's size, the roomiest route still survives.
"$PROGRAM" dodge "$examples/curtains.sparks" -d 1 --roomiest > route
grep -qx '# room 4, tightest on frame 121' route
"$PROGRAM" replay "$examples/curtains.sparks" route --size 5 > out

# This draws nothing. To search for each of its seeds would take over ten minutes.
timeout 60 "$PROGRAM" survey "$examples/pinwheel.sparks" -d 1 --seeds 1..1000 > out
grep -q '^difficulty 1, any seed: room ' out
grep -qx 'difficulty 1: passed 1000 of 1000, worst seed 1' out

# A million projectiles each work out the variant of the lowest seed. Any that disagree vanish.
cat > choir <<'END'
pattern main { repeat 999999 { launch voice } }
pattern voice { forever { if variant(1000000000) != 145224192 { vanish } } }
END
"$PROGRAM" run choir --seed -9223372036854775808 --frames 10 --show counts > out
grep -qx 'frame 10: 1000000 alive (main 1, voice 999999)' out

# Of the most seeds that a survey takes, only the last gets the variant with no route.
echo 'pattern main { if variant(1000) == 807 { launch main(y: 210) } }' > ambush
expect_exit 1 "$PROGRAM" survey ambush -d 1 --seeds 9223372036854774808..9223372036854775807 --frames 1
grep -qx 'difficulty 1: passed 999 of 1000, worst seed 9223372036854775807' out
