# Notes

## Open questions about the spec

None.

## Rules that must always hold

1. A newly launched projectile does nothing until the next frame. From then on it acts once a frame.
2. The same script, options and seed give exactly the same output, on any machine.
3. A route that's shown never moves the player faster than their speed, or off the field.
4. A route that's shown, or that a replay passes, touches no projectile at any moment, on a frame or
   between two.
5. The search says that there's no route only if there's none on its grid, or on a multiple of it
   (12, 18 and so on, for 6), by that same rule. It shows no route for a pattern that aims.
6. A mistake in a script is reported with its line, and a number that doesn't fit is never
   quietly wrapped or clamped.
7. A fight that doesn't aim goes the same way wherever the player is.
8. A projectile is in every frame from its launch until it vanishes, or its center is past an edge by
   over 60 pixels and over its size.
9. No frame has over 1,000,000 projectiles.
10. Where a survey or `--roomiest` reports room R, there's a route within the player's speed that
    stays more than R pixels clear of every projectile at every moment. `--roomiest` shows one.
11. Each line of a survey agrees with `dodge` on that fight alone, whatever was surveyed before it.
12. A line that says `any seed` is true of every seed.
13. Within one fight, `variant(N)` has the same value for the same N, in every projectile and on
    every frame.
14. `variant` draws no random number, so the draws after it are the same as if its value had been
    written there.
15. A replay never ignores a heading: it reads it, or refuses the route.
16. A replay never passes a route that ends sooner than it says.

## Other rules

Options
- A flag such as `--roomiest` has no value, so it may be given twice.

Scripts
- Difficulty scales nothing by itself. A script says what gets harder, by `difficulty` or `scale`.
- A number is within a billion of 0. Products and quotients round toward 0, and `%` takes the sign of
  its right side. A literal or an option with more than three decimals is refused.
- Counts of frames and of repeats round down. A negative count of frames or a negative size is a
  mistake, and a negative `repeat` does nothing. A repeat's counter can't be set.
- `scale` carries on in a straight line beyond difficulties 0 and 1.
- `random(low, high)` can give `low`, and gives `high` only if they're equal. All projectiles draw
  from one sequence, in the order that they were launched.
- A launch draws for its parameters in the order that their pattern lists them, and then for `x`,
  `y`, `heading`, `speed` and `size`, however it's written. An amount draws before its `over`, and an
  expression from left to right. `random(n, n)` draws nothing, and nor does what `and` or `or` skips.
- `variant(N)` is exact for every seed. A `random` in N still draws.
- A turn or an acceleration takes its first step on the frame that starts it, and replaces one
  that's under way. A negative speed moves backward. `turn to` the opposite heading goes clockwise.
- `aim` is down if the player is exactly on the projectile. In a replay, the player moves first.
- A launch's values, and a parameter's default, are worked out by the launcher. A default can't use
  variables. The child gets copies.
- A launch beyond its projectile's margin makes nothing and isn't counted, but still draws. Its
  warning is printed even if a mistake follows on the same frame.
- A launch that makes nothing is never over the cap on projectiles.
- A huge projectile can get over a billion pixels from 0. Reading or inheriting that `x` or `y` is a
  mistake, since it isn't a number.
- A variable lasts to the end of its block. It can't reuse a name that's in scope, or that of a
  built-in value such as `speed`, but it can share a function's.
- A mistake that's met on some frame is reported where its statement starts. One in a parameter's
  default is reported at the launch that used it.
- `looks` takes one visible ASCII character other than `@`, and is `*` if it's left out.
- To protect the stack, nesting beyond about 200 blocks or 160 parentheses is refused.

Hits and routes
- The player and the projectiles are discs, and touching is a hit. The boss can hit, and so can a
  projectile on the frame of its launch, or from beyond the edge.
- A projectile that moves out of play isn't on that frame, so its hit is "between frames" even if it
  only touches at the very end of its move.
- Between waypoints, a position rounds toward the earlier one, to the thousandth. Hits go by those
  positions, but the player's speed doesn't.
- A heading may have extra spaces or tabs between its words. A mistake in it is reported even if the
  command line gives all four options. The letter after its `--` can be of any alphabet.
- The N in `This route survives N frames` may have commas, as `dodge` writes from 1,000 on. Each
  such comment before the first waypoint counts, and the first that's false is reported.
- The grid passes through the player's start. The player waits on a point, or moves to one of its
  eight neighbors in the fewest whole frames that their speed allows. A route keeps to one grid.
- The search only moves in those eight directions. A player who moves at other angles, or turns
  between points, can survive some fights for which even `--grid 1` finds no route.
- A pattern aims if it reads `aim` in the frames that are searched. A script that only aims at a
  higher difficulty, or later on, can still be searched.
- The route that's shown is on the finest multiple of the grid that has one. It spends the fewest
  frames moving, of those that end on a point. If there are none, it ends in the middle of a move.
- The search stops at the first frame that no route survives, so it doesn't see a later mistake or aim.

Surveys
- `--seeds` needs both ends, so one seed is `3..3`. A difficulty that's listed twice is surveyed
  twice.
- A draw or a `variant` that changes nothing still gives its fight a line for each seed, unless the
  variant's N rounds down to 1. On the frame that aims, only those before the `aim` count.
- A fight that doesn't use its seed gets its `any seed` line even if only one seed was asked for. Its
  warning, its mistake and its summary name the lowest seed that was asked for.
- A lost launch is warned of even if the fight goes on to aim on the same frame.
- The tightest frame is 0 if one pixel more would touch the boss at the start.

Snapshots
- A character is 4 by 8 pixels, and marks a projectile's center, whatever its size. The player hides
  a projectile, and an older projectile hides a newer one. Counts include those beyond the edge.
