import ./helpers { boss_doing, usual_goal }
import ./projectile { Fault }

// Searches from the usual start on the usual grid, and describes what was found.
fn finding(body: Str, frames: Frames, speed: Int = 2000) -> Text {
  goal = Goal { ..usual_goal, player: Player { ..usual_goal.player, speed }, frames }
  match search(boss_doing(body), goal, _ => {}) {
    :found(path) => path.waypoints.map(each => "{each.frame}: {each.position}").join("; ")
    :trapped(frame) => "trapped on {frame}"
  }
}

test "a player who's safe stays still" {
  expect finding("", 100) == "0: 120,210; 100: 120,210"
  expect finding("", 0) == "0: 120,210"
}

test "a player escapes a blast only if they're fast enough" {
  blast = "wait 5 launch spark(x: 121, y: 211, size: 11)"
  expect finding(blast, 20) == "0: 120,210; 6: 120,198; 20: 120,198"

  // Straight away from its center, the player has just over 10.585 pixels to go in six frames.
  expect finding(blast, 20, speed: each(0, 1764)) == "trapped on 6"

  // This player is too slow from one point to the next, but not to every second point.
  expect finding(blast, 20, speed: 1999) == "0: 120,210; 9: 108,198; 20: 108,198"
}

test "a route may end in the middle of a move" {
  expect finding("wait 1 launch spark(x: 120, y: 211, size: 3.5)", 2)
    == "0: 120,210; 1: 120,208; 2: 120,206"
}

test "a player can't slip between the projectiles of a solid wall" {
  wall = `repeat 41 as i { launch spark(x: 6 * i, y: 180, speed: 1) }`

  // On frame 59 the wall is 2 pixels from the bottom edge, and no move stops midway between sparks.
  expect finding(wall, 100) == "trapped on 59"
}

test "a projectile hits from either side of the end of a batch" {
  harmless = batch_size - each(2, 1)
  body = "repeat {harmless} \{ launch spark } launch spark(y: 210, size: 9)"
  expect finding(body, 1) == "trapped on 1"
}

test "a player who starts on the boss is trapped at once" {
  fight = boss_doing("vanish")
  goal = Goal {
    ..usual_goal,
    player: Player { ..usual_goal.player, size: 0 },
    start: Point { x: 120_000, y: 62_000 },
    frames: 9,
  }

  expect search(fight, goal, _ => {}) == :trapped(0)
}

test "a pattern is refused once it aims" {
  expect finding("wait 9 turn to aim", 9) == "0: 120,210; 9: 120,210"
  expect finding("wait 9 turn to aim", 10) fails Fault {
    problem: :aims_at_no_player,
    frame: 10,
    ..,
  }
}

// A fight only takes the player to a few points, so this checks that none of the rest is barred.
test "on an empty field, the search reaches every point, and makes every move from it" {
  goal = Goal { ..usual_goal, frames: 160 }
  var frontier = Frontier.new(goal, goal.spacing)
  for _ in 0..goal.frames {
    frontier.set_out()
    frontier.drop_hit(Hazards.new([], goal.player.size))
    frontier.advance()
  }

  // There are 41 points each way. A straight move takes 3 frames, and a diagonal one 5.
  expect frontier.standing.size == 41 * 41
  for cell, arrival in frontier.standing {
    (across, down) = ((cell % 41 - 20).abs(), (cell / 41 - 35).abs())
    expect arrival?.effort.moving == 5 * min(across, down) + 3 * (across - down).abs()
  }

  expect frontier.waves.size == 4 * (3 - 1) + 4 * (5 - 1)
  for wave in frontier.waves {
    expect wave.travelers.size == (41 - wave.move.dx.abs()) * (41 - wave.move.dy.abs())
  }
}
