// How much larger the player could be, and still have a route.
import ./number { Frames }
import ./replay { Player }
import ./route { Route }
import ./search { Finding, Goal }
import ./world { Fight, World }

pub const most = 20
pub type Pixels = Int where 0 <= it <= most

// `tightest` is the first frame that no route survives with one pixel more. At the most, it's none.
pub data Room { pixels: Pixels, tightest: Frames? }

pub Room is Shown {
  fn text(self) -> Text {
    frame = @tightest else return "room {@pixels} or more"
    "room {@pixels}, tightest on frame {frame}"
  }
}

// Returns the same goal for a player who's larger by these pixels.
pub fn widened(goal: Goal, pixels: Pixels) -> Goal {
  claim result.player.size == goal.player.size + pixels * 1000
  claim result == Goal { ..goal, player: Player { ..goal.player, size: result.player.size } }

  Goal { ..goal, player: Player { ..goal.player, size: goal.player.size + pixels * number.one } }
}

// Whether a search of this fight, with these pixels added, has had this outcome.
spec fn was_found(fight: Fight, goal: Goal, pixels: Pixels, outcome: Finding<Route>) -> Bool {
  any search.search(searched, asked, _) returned finding {
    identical(searched, fight) and asked == widened(goal, pixels) and identical(finding, outcome)
  }
}

// Finds the room, and the search's route for a player who's larger by it. `watch` sees the frames
// of the search at the player's own size. No other search gets further.
pub fn measure(fight: Fight, goal: Goal, watch: fn(World)) -> Finding<(Route, Room)> {
  claim if succeeds and result is :trapped(frame) { was_found(fight, goal, 0, :trapped(frame)) }

  // The search finds this route with the room added, and with one pixel more it's trapped on the
  // tightest frame.
  claim if succeeds and result is :found((path, spare)) {
    was_found(fight, goal, spare.pixels, :found(path)) and match spare.tightest {
      some(frame) => spare.pixels < 20 and was_found(fight, goal, spare.pixels + 1, :trapped(frame))
      none => spare.pixels == 20
    }
  }

  // This has to come first. A player who gets past it is clear of the boss, so is small enough to
  // widen, and the fight has no fault for a later search to meet.
  var best = match search.search(fight, goal, watch) {
    :found(path) => path
    :trapped(frame) => return :trapped(frame)
  }

  // A route for one size also suits any smaller one, so each search can halve the range.
  var enough = 0, too_much = most + 1, tightest: Frames? = none
  while enough + 1 < too_much {
    // `enough` has a route, and `too_much` has none unless it's over the most.
    invariant 0 <= enough < too_much <= most + 1 and was_found(fight, goal, enough, :found(best))
    invariant match tightest {
      some(frame) => too_much <= most and was_found(fight, goal, too_much, :trapped(frame))
      none => too_much > most
    }

    pixels = (enough + too_much) / 2
    match search.search(fight, widened(goal, pixels), _ => {}) {
      :found(path) => (enough, best) = (pixels, path)
      :trapped(frame) => (too_much, tightest) = (pixels, frame)
    }
  }

  :found((best, Room { pixels: enough, tightest }))
}
