#!/bin/sh
# Tests the output and exit codes of the built program, $PROGRAM. It runs in an empty folder.
set -eu
. "$(dirname "$0")/helpers.sh"

echo 'pattern main { forever { launch spark(heading: random(0, 360), speed: 1) } } pattern spark {}' > fight

# Separate runs of one seed agree to the last digit, and another seed doesn't.
expect_exit 0 "$PROGRAM" run fight --show positions --seed 5
mv out first
expect_exit 0 "$PROGRAM" run fight --show positions --seed 5
cmp first out
expect_exit 0 "$PROGRAM" run fight --show positions --seed 6
if cmp -s first out; then echo "two seeds gave the same run"; exit 1; fi

# A long fight that draws all over its script still goes as it did when these were recorded.
cat > tangle <<'END'
pattern main(arms = floor(random(3, 6))) {
  forever {
    repeat arms as i {
      launch shell(speed: random(1, 2), heading: 360 * i / arms + random(-9, 9), size: random(1, 4))
    }
    wait random(scale(20, 5), 30)
  }
}
pattern shell(arms, curl = random(-200, 200)) {
  turn curl over random(10, 50)
  accelerate to random(-3, 1) over random(20, 60)
  wait random(20, 40)
  repeat arms { launch dart(y: y + 5 * cos(random(0, 360)), x: x + 5 * sin(age * curl)) wait 2 }
  if random(0, 1) < 0.7 or abs(speed) < 0.5 { vanish }
}
pattern dart { turn to aim + random(-20, 20) over 7 accelerate to max(1, frame % 3.5) over 11 }
END
expect_checksum() {
  expect_exit 0 "$PROGRAM" run tangle --show positions --every 10 --seed "$1"
  cksum < out > checksum
  expect_text checksum "$2"
}

expect_checksum 9 '3622226689 275966'
expect_checksum -9 '595101717 443615'

expect_exit 2 "$PROGRAM" run missing
expect_text err 'no such file or folder'

expect_exit 0 "$PROGRAM" --help
expect_text out usage

# Every example runs at both ends of the difficulty.
for example in "$(dirname "$0")"/../examples/*.sparks; do
  expect_exit 0 "$PROGRAM" run "$example" --difficulty 0
  expect_exit 0 "$PROGRAM" run "$example" --difficulty 1
done

# A survey's line comes through a pipe as soon as it's known. Seed 1 aims at once, and seed 2 would
# take hours.
cat > slow <<'END'
pattern main { if random(0, 3) > 1 { turn to aim } forever { repeat 1000000 {} } }
END
mkfifo lines
timeout 20 "$PROGRAM" survey slow --frames 1000000 > lines &
surveyor=$!
read -r line < lines || line='nothing'
kill "$surveyor"
wait "$surveyor" || true
echo "$line" > out
expect_text out 'difficulty 0, seed 1: aims on frame 1'
