# sparks

sparks is for designers of arcade boss fights. You write a fight as a script, in which every
projectile runs a pattern of its own and can launch others. The command plays the fight frame by
frame as text, and searches for a route by which the player could survive it.

## From a script to a route

Build the command by running `stet build -o tmp/sparks` in this folder. Here is a small fight:

    $ cat examples/wall.sparks
    # A wall falls on the player. The seed decides where its gap is.
    pattern main looks "B" {
      let gap = random(60, 180)
      repeat 61 as i {
        if abs(4 * i - gap) > scale(16, 6) { launch brick(x: 4 * i, y: 100, speed: 2) }
      }
    }

    pattern brick looks "=" {}

`dodge` searches for a route that survives its first 80 frames. The player starts at 120,210, and
steps right just in time to meet the gap:

    $ tmp/sparks dodge examples/wall.sparks --frames 80 > tmp/route.txt
    $ cat tmp/route.txt
    # This route survives 80 frames. Replay it with these options:
    # --difficulty 0.5 --seed 1 --speed 2 --size 1
    frame 0 at 120,210
    frame 47 at 120,210     # wait for 47 frames
    frame 56 at 138,210     # right for 9 frames
    frame 80 at 138,210     # wait for 24 frames

`replay` plays that route against the fight. Leave out `--show counts` to see a picture of the field
on each of these frames.

    $ tmp/sparks replay examples/wall.sparks tmp/route.txt --show counts
    frame 60: 57 alive (main 1, brick 56)
    frame 80: 57 alive (main 1, brick 56)
    survived to frame 80

The other scripts in examples/ are full fights.

## The commands

- `run` plays a fight, and prints every 60th frame with the player as `@`. `--show counts` leaves out
  the picture, and `--show positions` lists each projectile exactly.
- `dodge` searches a coarse grid, and prints a route or the first frame that no route survives. It
  refuses a pattern that aims. With `--roomiest` it shows the route that leaves the most room, and
  says how much that is.
- `replay` plays a route, and says whether the player survives. It takes the difficulty, seed,
  speed and size from the route's heading, unless you give them. It also takes routes written by
  hand, and patterns that aim.
- `survey` says how much room a fight leaves, for many difficulties and seeds.

If `dodge`'s grid has no route, it tries each multiple of it, so `--grid 1` finds a route whenever
any grid does. Even then, a real player might survive where it finds none. In particular, the search
only moves at full speed, so a slower player may have a route where it finds none.

Each command takes `--seed` and `--difficulty`, and `--help` lists the rest. It's a mistake to give
an option a value twice, even the same value. A flag such as `--roomiest` has no value, so it may be
repeated.

The exit code is 1 if there's no route, or if a replay or a surveyed fight fails. It's 2 for a
mistake in a script, a route or an option.

## Routes

A route is a list of lines such as `frame 42 at 120,210`, from frame 0 on. The player moves evenly,
in a straight line, from each of these waypoints to the next. A move is too fast if its exact
length is more than the player's speed times its frames, and then it fails on its first frame.

A line that's only a comment is a **heading** if its text begins with `--` and a letter, whatever
spaces or tabs surround the `#`. A heading has to have just these four options, in this order, and
come before every waypoint and any other heading. Otherwise it's a mistake in the route.

    # --difficulty 0.5 --seed 1 --speed 2 --size 1

Other comments, such as `# -- phase one --` or one after a waypoint on its line, aren't headings.

If a comment line before the first waypoint begins `This route survives N frames` (or `1 frame`), as
`dodge`'s first line does, it's a mistake for the route to end before frame N. It may go on longer.

## Room and surveys

A fight's **room** is the most whole pixels, up to 20, that can be added to the player's size with
`dodge` still finding a route. The **tightest** frame is the one that `dodge` says no route survives
with one pixel more.

`dodge --roomiest` shows the route that `dodge` would with the room added. Its heading gives the
player's own size, and is followed by a line such as `# room 4, tightest on frame 121` or
`# room 20 or more`. With no route, or a pattern that aims, it answers as plain `dodge` does.

`survey` takes `dodge`'s `--frames`, `--player`, `--speed`, `--size` and `--grid`, and these:

| Option | Default | What it says |
|-|-|-|
| `--difficulties` | `0,0.5,1` | One or more, surveyed in that order |
| `--seeds` | `1..10` | Upward, with both ends included, and 1,000 at most. They may be negative |
| `--need` | `0` | The room that a fight needs to pass, from 0 to 20 |

`--difficulty` or `--seed` surveys that one alone, and can't be given with its plural. For each
difficulty, it prints a line for each seed as soon as it's known, and then a summary:

    $ tmp/sparks survey examples/wall.sparks --frames 80 --speed 0.7 -d 1 --seeds 1..3 --need 4
    difficulty 1, seed 1: room 4, tightest on frame 71
    difficulty 1, seed 2: no route survives frame 70
    difficulty 1, seed 3: room 4, tightest on frame 71
    difficulty 1: passed 2 of 3, worst seed 2

- A seed's line can also say `room 20 or more`, or `aims on frame 47` if the fight aims.
- "No route" and "aims" are what `dodge` meets at the player's own size, and neither passes.
- No route is worst, then aiming, then the least room. Between two with no route, or two that aim,
  the earlier frame is worse. Other ties go to the lowest seed.
- If the fight draws no random number before the search at the player's own size ends, one line such
  as `difficulty 1, any seed: room 20 or more` replaces the seeds' lines, and takes no longer than
  one of them. The summary still counts every seed. A `variant(N)` counts as a draw here, if N is 2
  or more.
- Any other mistake in the script stops the survey. If it's met on a frame, its message ends with
  the fight, as in `(difficulty 2, seed 3)`. So does the warning of a lost launch, which comes once
  at most.

## The language

    # The boss throws shells, and each bursts into a ring.
    pattern main(arms = floor(scale(6, 12))) looks "B" {
      forever {
        launch shell(speed: 1.5)
        turn 137.5
        wait 30
      }
    }

    pattern shell(arms) looks "O" {   # `arms` is inherited from the boss
      accelerate to 0 over 40
      wait 40
      repeat arms as i {
        launch spark(heading: 360 * i / arms, speed: 1)
      }
      vanish
    }

    pattern spark {}

The field is 240 by 240 pixels, with 0,0 at the top left. Headings are in degrees, clockwise from
up, and speeds are in pixels a frame. The boss is a projectile that runs `main`. It starts at
120,60, at rest and facing down, with a `size` (a radius) of 2.

On each frame, a projectile runs its script until it waits, and then moves. A new one first does so
on the frame after its launch. When its script ends it flies on. It's removed once its center is
over 60 pixels past an edge, or over its size if that's more. A projectile that's removed past this
margin never comes back, even if it would have turned. A launch out there makes nothing, and the
first such launch that a command meets gets a warning on standard error.

From one frame to the next, the player and each projectile move at the same time, evenly, in
straight lines. If their discs touch at any moment, it's a hit on the later frame. The move that
takes a projectile out of play counts. A new one can hit from the frame of its launch, and one that
vanishes can't hit after the last frame that has it. `replay` reports moving too fast first, then a
touch on the frame itself, and then the oldest projectile that touched between frames.

| Statement | What it does |
|-|-|
| `wait N` | Carries on N frames later |
| `turn A`, `turn to A` | Turns by A, or the short way to heading A |
| `accelerate S`, `accelerate to S` | Changes the speed by S, or to S |
| `… over N` | Spreads a turn or an acceleration over N frames, while the script carries on |
| `launch name(a: 1, …)` | Launches a child. It can set parameters, `x`, `y`, `heading`, `speed` and `size` |
| `vanish` | Removes this projectile |
| `let v = E`, `set v = E` | Declares a variable, or changes one |
| `if C { … } else if D { … } else { … }` | Chooses a block. 0 is false |
| `repeat N { … }`, `repeat N as i { … }` | Runs a block N times, with `i` counting from 0 |
| `forever { … }` | Runs a block again and again |

`forever` *begins* a pass at most once a frame. A pass that has waited can end on the frame where
the next begins, so one of its statements can run twice on a frame. For example, `forever { wait
frame % 2 launch b }` launches two on each even frame.

**A child inherits what its launch doesn't set:** the launcher's position, heading, speed and size,
and for each parameter, the launcher's variable of the same name. If there's no such variable, the
parameter takes its default. So a parameter is only inherited through patterns that have a variable
of that name. A child of the `shell` above can inherit the boss's `arms` only because `shell` lists
it too.

`aim` in a launch is the launcher's, even if the launch sets `x` or `y`. For a child to aim from
where it starts, begin its own pattern with `turn to aim`.

A launch is a mistake if it would make over 1,000,000 projectiles, counting those that were alive
when the frame began and those launched since.

Numbers have three decimals, and are stored as whole thousandths. An expression can use:

- `+ - * / %`, `< <= == != >= >`, `and`, `or`, `not` and parentheses
- `x`, `y`, `heading`, `speed`, `size`, `age` in frames, `frame`, and `aim`, the heading to the player
- `difficulty`, and `scale(easy, hard)`, which is `easy` at difficulty 0 and `hard` at 1
- `random(low, high)`, `sin`, `cos`, `abs`, `floor`, `min` and `max`
- `variant(N)`, the remainder of the fight's seed divided by N, a whole number from 0 to N - 1. With
  `variant(3)`, seeds 1, 2, 3 and 4 give 1, 2, 0 and 1, and seed -1 gives 2. It draws no random
  number. N rounds down, and it's a mistake if that's less than 1

## What's proved

Stet's prover shows that everything in this section holds for every input. Apart from the first, the
proofs start once the script, the route and the options have been read, and they cover the frames
that finish. Each subject here has a list under "What's only tested" of what its proofs leave out.

### Replays and hits

- A route is only accepted if every heading that was recognized in it was read, and it lasts as long
  as each `This route survives` comment that was recognized above its first waypoint.
- `replay` passes a route exactly if no move is longer than the player's speed times its frames, and
  on every frame the player is on the field, and has touched no projectile at any moment since the
  frame before. Otherwise it names the first bad frame, which for a move that's too fast is the
  move's first.
- The player is at each waypoint on its frame.
- Every move of a projectile can hit, even one that takes it out of play, but not on the frame that
  it vanishes. On the frame of its launch, a projectile can only hit where it starts.

### Projectiles

- On the frame of its launch, a child has the position, heading, speed, size and parameters that its
  `launch` worked out, and has run none of its script. It starts that on the next frame, and acts
  once on each frame that it's alive.
- The next frame has every survivor and then every new child, in order, and nothing else. A
  projectile is only removed if it vanishes or moves over 60 pixels, and over its size, past an
  edge. So none is dropped while it covers any of the field.
- No frame has over 1,000,000 projectiles.
- If a launch makes nothing, the fight notes that a warning is due.
- A turn or an acceleration is planned in equal steps, to the thousandth, that end exactly on its
  target. Each move takes the next step, and no other kind of statement disturbs the plan.

### Numbers and seeds

- `+ - * /` give the exact answer, rounded toward 0 to three decimals, or a mistake if it doesn't fit.
- Random numbers are drawn in a fixed order, from one sequence. Projectiles act oldest first, and an
  expression goes from left to right. A launch works out its parameters, and then `x`, `y`,
  `heading`, `speed` and `size`.
- `variant(N)` is the exact remainder for every seed, from 0 to N - 1, or a mistake if N is below 1.
  It draws nothing, and every expression on every frame sees the fight's seed.

### Searches and surveys

- `dodge` only shows a route for a fight that goes exactly the same way wherever the player is, so
  the replay of any route meets the same projectiles.
- The search's shortcut for finding a hit gives the same answer as checking every projectile.
- If a fight can run without using its seed, then every seed gives the same projectiles and moves, on
  each frame that it finishes.
- A room is measured by finding a route with that much added and, below 20, none with one pixel more.
- A summary says that all the fights it covers passed exactly if each has the room that's needed, and
  none of them is worse than that of its worst seed.

## What's checked on every call

Before `dodge` shows a route, it reads its own waypoints back and replays them. No route is shown
unless it passes that replay, starts where the player does, and lasts for all the frames that were
asked for. `--roomiest` and `survey` do the same with the room added to the player's size, so they
find no room unless a route that far clear has passed a replay. It's proved that this check is never
skipped.

## What's only tested

Nothing in this section is proved. Tests try it on chosen and generated cases.

### Replays and hits

- Good routes are accepted. Headings and `This route survives` comments are recognized, their values
  are read rightly, and a replay uses the heading's options.
- The player moves evenly between waypoints.
- A replay that fails says rightly what went wrong on its last frame.

### Projectiles

- A frame finishes unless the script has a mistake, and exactly 1,000,000 projectiles are allowed.
- A child inherits the right values.
- The warning of a lost launch comes once, with the right line and frame.
- A turn or an acceleration lasts from one frame to the next, and the right sines and cosines turn a
  heading and a speed into a move.
- `wait`, `if` and the loops work as they're described above.

### Numbers and seeds

- The functions other than `variant`, and the operators other than `+ - * /`, give the right values.
- A fight's seed is the one that you gave, as an option or in a route's heading.
- A seed repeats exactly from one version to the next. Tests pin the numbers of seven seeds, which
  part of a script gets each draw, and two long runs. The compiler does check that a frame uses no
  clock, file or outside randomness.

### Searches and surveys

- The search finds a route whenever its grid or a multiple has one, and moves as little as it can on
  that grid. If there's none, it names the first frame that no route survives. It's compared with a
  model that tries every move, on 4,500 short fights and one of 600 frames. That one and 2,000 of the
  others have the usual grid and speed, and small projectiles.
- The search asks its shortcut about the right moves.
- `dodge` refuses a fight that reads `aim`, even to no effect.
- The comments on a route that's shown give the right options and room.
- An `any seed` line is true of every seed. It comes from a fight that ran without its seed, every
  seed gets as far, and the search then has the same answer.
- The room and the tightest frame that are reported are the ones that were measured, and a still
  larger player has no route either.
- Each line of a survey agrees with `dodge` on that fight alone. All that 100 short surveys print is
  worked out again from runs of plain `dodge`, once with `random` and once with `variant`, and so is
  the room of 300 more fights.
- A summary covers the right fights, and has the right count when some of them fail.
- Sparks that gather in one place take at most about twice as long to search as spread ones. Eleven
  kinds of gathering are timed. A wide, dense ring of very fast sparks can take three times as long.

### Input and output

- Scripts, routes and options are read rightly, and each mistake is reported with the right line.
- Each answer and snapshot is printed rightly, and the exit code is right.

## Working on it

`stet prove` checks the proofs, and `stet test --scripts` runs the tests. NOTES.md has the rules
that must always hold, and the finer points that this page leaves out.

The tests of each module are beside it in src/, and the models of whole commands are in the files
that end in `_model.tests`. The scripts in test/ try the built command, and one of them runs the
examples on this page.
