// Turns what the search finds into the text that's shown, and replays that text before it's shown.
import ./replay
import ./room { Room }
import ./route_file { RouteFile }
import ./search { Finding, Goal }
import ./setup { Setup }
import ./world { Fight, World }

// Finds a route, as the text of its file. `watch` sees each frame that the search runs.
pub fn dodge(fight: Fight, goal: Goal, watch: fn(World)) -> Finding<Text> {
  // What's shown starts where the player does, lasts as long as was asked, and is safe throughout.
  claim if succeeds and result is :found(text) {
    route_file.parse(text) returns RouteFile { route: path, .. }
      and path.position_on(0) == goal.start
      and path.last_frame() == goal.frames
      and every frame in 0..=goal.frames { replay.is_safe_on(frame, fight, path, goal.player) }
  }

  // No route is shown for a pattern that aims.
  claim if succeeds and result is :found(_) { fight.unaimed_on(goal.frames) is not none }

  text = match search.search(fight, goal, watch) {
    :found(proposal) => route_file.write(proposal, setup_of(fight, goal), none)
    :trapped(frame) => return :trapped(frame)
  }

  check(text, fight, goal)
  :found(text)
}

// Finds the room, and the route that `dodge` would for a player who's larger by it.
pub fn roomiest(fight: Fight, goal: Goal, watch: fn(World)) -> Finding<(Text, Room)> {
  // The room is never overstated: what's shown is safe for a player who's that much larger.
  claim if succeeds and result is :found((text, spare)) {
    route_file.parse(text) returns RouteFile { route: path, .. }
      and path.position_on(0) == goal.start
      and path.last_frame() == goal.frames
      and every frame in 0..=goal.frames {
        replay.is_safe_on(frame, fight, path, room.widened(goal, spare.pixels).player)
      }
  }

  claim if succeeds and result is :found(_) { fight.unaimed_on(goal.frames) is not none }

  match room.measure(fight, goal, watch) {
    :found((proposal, spare)) => {
      text = route_file.write(proposal, setup_of(fight, goal), spare)
      check(text, fight, room.widened(goal, spare.pixels))
      :found((text, spare))
    }
    :trapped(frame) => :trapped(frame)
  }
}

// Panics unless the text is a route that meets the goal.
fn check(text: Str, fight: Fight, goal: Goal) {
  path = route_file.parse(text).route catch _ { panic("the search's route can't be read back") }
  if path.position_on(0) != goal.start or path.last_frame() != goal.frames {
    panic("the search's route has the wrong start or length")
  }

  if replay.replay(fight, path, goal.player, _ => {}).mishap is not none {
    panic("the search's route doesn't survive its replay")
  }
}

fn setup_of(fight: Fight, goal: Goal) -> Setup {
  Setup {
    difficulty: fight.difficulty,
    seed: fight.seed else setup.usual.seed,  // A route that needs no seed suits any.
    speed: goal.player.speed,
    size: goal.player.size,
  }
}
