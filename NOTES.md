# Notes

## Open questions about the spec

None.

## Rules that must always hold

1. A newly launched projectile does nothing until the next frame. From then on it acts once a frame.
2. A projectile is in every frame from its launch until it vanishes, or its center is past an edge by
   over 60 pixels and over its size.
3. No frame has over 1,000,000 projectiles.
4. The same script, options and seed give exactly the same output, on any machine.
5. Within one fight, `variant(N)` has the same value for the same N, in every projectile and on every
   frame. It draws no random number, though a `random` in N does, so the other draws are the same as
   if its value had been written there.
6. A mistake in a script is reported with its line, and a number that doesn't fit is never quietly
   wrapped or clamped.
7. A route that's shown, or that a replay passes, keeps the player on the field and within their
   speed, and touches no projectile at any moment, on a frame or between two.
8. A replay never ignores what a route says of itself. It reads each heading or refuses the route,
   and it never passes a route that ends sooner than it says.
9. The search says that there's no route only if none on its grid, or on a multiple of it (12, 18 and
   so on, for 6), meets rule 7.
10. A fight that doesn't aim goes the same way wherever the player is, and no route is shown for one
    that does aim.
11. Where a survey or `--roomiest` reports room R, there's a route within the player's speed that
    stays more than R pixels clear of every projectile at every moment. `--roomiest` shows one.
12. Each line of a survey agrees with `dodge` on that fight alone, whatever was surveyed before it.
    One that says `any seed` does so for every seed.

## Other rules

These are the ones that neither SPEC.md nor README.md gives.

Numbers
- A number is within a billion of 0, and `%` takes the sign of its right side. A literal or an option
  with more than three decimals is refused.
- Counts of frames and of repeats round down. A negative count of frames or a negative size is a
  mistake, and a negative `repeat` does nothing.
- Difficulty scales nothing by itself. A script says what gets harder, by `difficulty` or `scale`,
  which carries on in a straight line beyond difficulties 0 and 1.
- `random(low, high)` can give `low`, and gives `high` only if they're equal, when it draws nothing.
  Nor does what `and` or `or` skips.
- A launch's parameters draw in the order that their pattern lists them, however the launch is
  written. An amount draws before its `over`.
- A huge projectile can get over a billion pixels from 0. Reading or inheriting that `x` or `y` is a
  mistake, since it isn't a number.

Scripts
- A turn or an acceleration takes its first step on the frame that starts it, and replaces one
  that's under way. A negative speed moves backward. `turn to` the opposite heading goes clockwise.
- `aim` is down if the player is exactly on the projectile. In a replay, the player moves first.
- A launch's values, and a parameter's default, are worked out by the launcher. A default can't use
  variables. The child gets copies.
- A launch that makes nothing isn't counted, and is never over the cap on projectiles, but it still
  draws. Its warning is printed even if a mistake follows on the same frame, or an `aim` that ends a
  search.
- A variable lasts to the end of its block. It can't reuse a name that's in scope, or that of a
  built-in value such as `speed`, but it can share a function's. A repeat's counter can't be set.
- A mistake that's met on some frame is reported where its statement starts, but one in an `if` or an
  `else if` is reported at that condition. One in a parameter's default is reported at the launch
  that used it.
- `looks` takes one visible ASCII character other than `@`, and is `*` if it's left out.
- To protect the stack, nesting beyond about 200 blocks or 160 parentheses is refused.

Hits and routes
- The boss can hit, and so can a projectile that's beyond the edge.
- A projectile that moves out of play isn't on that frame, so its hit is "between frames" even if it
  only touches at the very end of its move.
- Between waypoints, a position rounds toward the earlier one, to the thousandth. Hits go by those
  positions.
- A heading may have extra spaces or tabs between its words. A mistake in it is reported even if the
  command line gives all four options. The letter after its `--` can be of any alphabet.
- The N in `This route survives N frames` may have commas, as `dodge` writes from 1,000 on. Of
  several such comments, the first that's false is reported.

Searches
- The grid passes through the player's start. The player waits on a point, or moves to one of its
  eight neighbors in the fewest whole frames that their speed allows. So a player who moves at other
  angles, or turns between points, can survive some fights for which even `--grid 1` finds no route.
- The route that's shown keeps to one grid, the finest multiple that has a route. It ends on a point
  if any route there does, and only those are compared for the fewest frames spent moving. Otherwise
  it ends in the middle of a move.
- A pattern aims if it reads `aim` in the frames that are searched, so one that only aims at a higher
  difficulty, or later on, can still be searched. The search stops at the first frame that no route
  survives, and doesn't see a later mistake or aim.

Surveys
- `--seeds` needs both ends, so one seed is `3..3`. A difficulty that's listed twice is surveyed
  twice.
- A draw that changes nothing still gives its fight a line for each seed. On the frame that aims,
  only the draws before the `aim` count.
- A fight that doesn't use its seed gets its `any seed` line even if only one seed was asked for. Its
  warning, its mistake and its summary name the lowest seed that was asked for.
- The tightest frame is 0 if one pixel more would touch the boss at the start.

Snapshots
- A character is 4 by 8 pixels, and marks a projectile's center, whatever its size. The player hides
  a projectile, and an older projectile hides a newer one. Counts include those beyond the edge.
