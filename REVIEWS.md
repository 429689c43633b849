# Reviews

## 2027-01-09, of 7d49f63

**No bug found.**

### What was tried

- 6,000 generated scripts, against a separate interpreter written for this review. They mixed loops,
  inheritance, turns, accelerations and `variant`, but had no `random` or `aim`. In the 5,991 that it
  could judge, every position and the frame of every mistake agreed.
- For the 4,793 with no mistake: each `--roomiest` route, and a hand-written one with a heading, was
  judged again in exact fractions. Each survey line and tightest frame was compared with `dodge`.
- `variant` with the lowest and highest seeds, a fractional, negative or nested N, as a name, and
  choosing an aim or a mistake in a survey.
- Odd numbers, CR LF, an empty script, a script or a route given twice or swapped, a link, a folder,
  a full disk, and `dodge` piped into `replay`.
- No frames, speeds and sizes of 0 and a billion, a million huge projectiles, a route of 200,000
  waypoints, a search of 36,000 frames, and `survey` and `--grid 1 --roomiest` on the three examples
  that don't aim. The slowest took 24 s.

### For the owner to decide

Each of these follows README.md or NOTES.md, but could mislead a designer. The worst is first.

1. **A heading that's nearly right is ignored without a word, so a replay can pass the wrong fight.**
   Take `pattern main { if variant(2) == 0 { launch b(y: 210) } } pattern b {}` and this route:

       # --seed 2 --difficulty 1 --speed 2 --size 1
       frame 0 at 120,210
       frame 10 at 120,210

   `replay` uses seed 1, and prints `survived to frame 10`. With seed 2 the player is hit on frame 1.
   A heading in the right order that has a space before its `#` is ignored too. Should these be
   refused, as other wrong headings are?

2. **A faster player can get "no route" where a slower one has a route on the same grid,** since the
   search always moves at full speed. Take this moving cage:

       pattern main {
         repeat 24 as i {
           launch bar(x: 120 + 5 * sin(15 * i), y: 210 + 5 * cos(15 * i), heading: 0, speed: 1)
         }
       }
       pattern bar {}

   `dodge --frames 100` prints `no route on a grid of 6 pixels survives frame 5`. With `--speed 1` it
   finds a route, which also survives `replay --speed 2`. `--grid 1` finds one too. Should the search
   try slower moves, or README.md say that it doesn't?

3. **Eight-way movement can reject a fight that one straight move survives.** Give that cage
   `heading: 22, speed: 1.9`, and even `--grid 1` finds no route past frame 15. A player who waits
   until frame 1, and then goes to `frame 100 at 190.5,35.6`, survives. This is an open question in
   NOTES.md.

4. **A route that's cut short passes.** The first five lines of `dodge examples/pinwheel.sparks` still
   say `This route survives 600 frames`. Their replay prints `survived to frame 139` and exits with 0,
   so a check that only reads the exit code is fooled.

5. **A straight move at exactly the player's speed can fail.** `frame 0 at 120,210` and
   `frame 13 at 130,234` make 26 pixels in 13 frames. At speed 2, `replay` says that the player
   `moved faster than their speed` on frame 5, because of its own rounding.

One line of NOTES.md is a little off. It says that a mistake is reported where its statement starts,
but one in an `if` is reported where its condition starts. That seems the more useful place.

## 2027-01-09, of 4bf6121

A second review of the same code, where the first didn't look. **One bug, of speed. No wrong answer
or panic was found.**

### Bug: a survey takes minutes when sparks gather in one place

This boss gathers sparks for 120 frames, and then throws them upward, away from the player:

    pattern main {
      forever {
        repeat 120 as t {
          repeat 12 { launch spark(delay: 120 - t, heading: random(-60, 60)) }
          wait 1
        }
        wait 30
      }
    }
    pattern spark(delay) { wait delay accelerate to 3 }

- **Input:** `survey` of that script, with no options. With seed 1, at most 1,573 are alive.
- **Right answer:** `room 20 or more` for all 30 fights, in seconds. The player never has to move, and
  replaying a route that stands still, with `--size 21`, passes all 30 in 1.1 s in all.
- **What it did:** it gave that answer after 4 min 20 s, on an idle machine.

Forgetting a launch's `speed` does the same, since children inherit the boss's 0.
`dodge --roomiest` takes 69 s on `pattern main { forever { repeat 20 { launch b } } } pattern b {}`,
which `run` plays in 0.2 s.

### What was tried

- 12,000 generated scripts with `random` and `aim`, against a separate interpreter with its own
  generator and floating-point angles. Half were replays with a moving player. In the 11,514 that it
  could judge, every picture, position, count, verdict and exit code agreed, and so did the frame of
  each warning and mistake.
- 2,000 fights of up to 240 frames, against a separate search, with odd starts, grids and speeds. In
  the 1,863 that it could judge, the frame with no route, the frames spent moving, the room and the
  tightest frame agreed. Wherever no route survived frame N, `--frames` of N - 1 had one.
- 20,000 damaged scripts and routes. None panicked. 30 were stopped after 3 s, and each of those had
  a `repeat` of about a billion.
- Odd spellings and repeats of options, CR line ends, Latin-1, a script from a pipe or replaced
  during a survey, deep nesting, 20,000 patterns and 20,000 branches.
- Slow and very fast players, dense trails and beams, and fights of three minutes. `dodge --grid 1`
  takes 52 s and 1.2 GB for 10,800 frames, even if the boss launches nothing.

### For the owner to decide

An owner could have wanted each of these, but they could mislead a designer. The worst is first.

1. **An option that's given twice keeps only its last value, so a survey can skip a fight and pass.**
   With `pattern main { if difficulty == 0 { launch b(y: 210) } } pattern b {}`, `survey -d 0 -d 1`
   surveys only 1, and exits with 0. Difficulty 0 has no route. `--seeds` and `--difficulties` do the
   same. Should a repeat be refused, as `--seed` with `--seeds` is?

2. **A parameter quietly takes its default where a designer may expect it to be inherited.** Here `c`
   gets 1, and not 9, because `b` doesn't list `n`:

       pattern main(n = 9) { launch b }
       pattern b { launch c }
       pattern c(n = 1) { accelerate to n }

   It's the same after `if … { let n = 3 } else { let n = 9 }`, since both have ended by the launch.
   Should a variable that's never read or inherited get a warning?

3. **`forever` can run a statement twice on one frame,** though README.md says that it runs its block
   "at most once a frame". That's true of when a pass begins. With seed 1,
   `pattern main { forever { wait random(0, 3) launch b(speed: 1) } } pattern b {}` launches two on
   frame 8, one on top of the other. Should README.md say "begins"?

4. **A shot that would come back is removed with no warning,** though a lost launch gets one. In
   `pattern main { launch b(heading: 0, speed: 3, size: 10) } pattern b { accelerate to -3 over 200 }`,
   it's gone on frame 57, and `survey --speed 0` says `room 20 or more`. With `over 150` it stays
   within the margin, and hits that player on frame 197.

5. **`launch b(x: 20, heading: aim, speed: 2)` misses a player who stands still by 100 pixels,** since
   `aim` is the launcher's. NOTES.md says so, but README.md just calls it "the heading to the player".

6. **A survey searches the same variant again for each seed.** A script whose only use of the seed
   was `variant(3)` took 3 s for its three fights, and 108 s for `-d 1 --seeds 1..100`.

7. **Nothing limits the work of one frame.** `repeat 1000000000 { repeat 1000000000 {} }` had printed
   nothing when it was stopped after 20 s.
