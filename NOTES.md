# Notes

## Open questions about the spec

- **Does difficulty scale a script by itself?** We decided that it doesn't. Any number in a script
  can use `difficulty` or `scale(easy, hard)`, so the designer says what gets harder, and by how
  much. Scaling every wait, turn and speed alike would only change the tempo.
- **Can a fast projectile pass through the player between two frames?** We decided that it can.
  Hits are tested once a frame, after everything has moved. If the studio's game tests the whole
  path, a route past projectiles that cross the player in one frame might fail there.
- **Which patterns "aim at the player"?** We decided on those that read `aim` in the frames that are
  searched. A script that only aims at a higher difficulty, or later on, can still be searched.

## Rules that must always hold

1. A newly launched projectile does nothing until the next frame. From then on it acts once a frame.
2. The same script, options and seed give exactly the same output, on any machine.
3. A route that's shown never moves the player faster than their speed, or off the field.
4. A route that's shown touches no projectile on any frame when it's replayed.
5. The search says that there's no route only if there's none on its grid. It gives no answer for a
   pattern that aims.
6. A mistake in a script is reported with its line. It never crashes the command, and a number that
   doesn't fit is never quietly wrapped or clamped.
