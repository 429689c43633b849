# Reviews

## 2027-01-09, of 7d49f63

**No bug found.**

### What was tried

- 6,000 generated scripts, against a separate interpreter written for this review. They mixed loops,
  inheritance, turns, accelerations and `variant`, but had no `random` or `aim`. In the 5,991 that it
  could judge, every position and the frame of every mistake agreed.
- For the 4,793 with no mistake: each `--roomiest` route, and a hand-written one with a heading, was
  judged again in exact fractions. Each survey line and tightest frame was compared with `dodge`.
- `variant` with the lowest and highest seeds, a fractional, negative or nested N, as a name, and
  choosing an aim or a mistake in a survey.
- Odd numbers, CR LF, an empty script, a script or a route given twice or swapped, a link, a folder,
  a full disk, and `dodge` piped into `replay`.
- No frames, speeds and sizes of 0 and a billion, a million huge projectiles, a route of 200,000
  waypoints, a search of 36,000 frames, and `survey` and `--grid 1 --roomiest` on the three examples
  that don't aim. The slowest took 24 s.

### For the owner to decide

Each of these follows README.md or NOTES.md, but could mislead a designer. The worst is first.

1. **A heading that's nearly right is ignored without a word, so a replay can pass the wrong fight.**
   Take `pattern main { if variant(2) == 0 { launch b(y: 210) } } pattern b {}` and this route:

       # --seed 2 --difficulty 1 --speed 2 --size 1
       frame 0 at 120,210
       frame 10 at 120,210

   `replay` uses seed 1, and prints `survived to frame 10`. With seed 2 the player is hit on frame 1.
   A heading in the right order that has a space before its `#` is ignored too. Should these be
   refused, as other wrong headings are?

2. **A faster player can get "no route" where a slower one has a route on the same grid,** since the
   search always moves at full speed. Take this moving cage:

       pattern main {
         repeat 24 as i {
           launch bar(x: 120 + 5 * sin(15 * i), y: 210 + 5 * cos(15 * i), heading: 0, speed: 1)
         }
       }
       pattern bar {}

   `dodge --frames 100` prints `no route on a grid of 6 pixels survives frame 5`. With `--speed 1` it
   finds a route, which also survives `replay --speed 2`. `--grid 1` finds one too. Should the search
   try slower moves, or README.md say that it doesn't?

3. **Eight-way movement can reject a fight that one straight move survives.** Give that cage
   `heading: 22, speed: 1.9`, and even `--grid 1` finds no route past frame 15. A player who waits
   until frame 1, and then goes to `frame 100 at 190.5,35.6`, survives. This is an open question in
   NOTES.md.

4. **A route that's cut short passes.** The first five lines of `dodge examples/pinwheel.sparks` still
   say `This route survives 600 frames`. Their replay prints `survived to frame 139` and exits with 0,
   so a check that only reads the exit code is fooled.

5. **A straight move at exactly the player's speed can fail.** `frame 0 at 120,210` and
   `frame 13 at 130,234` make 26 pixels in 13 frames. At speed 2, `replay` says that the player
   `moved faster than their speed` on frame 5, because of its own rounding.

One line of NOTES.md is a little off. It says that a mistake is reported where its statement starts,
but one in an `if` is reported where its condition starts. That seems the more useful place.
