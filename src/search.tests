import ./helpers { boss_doing }
import ./projectile { Fault }

// Searches from 120,210 on a 6-pixel grid, and describes what was found.
fn finding(body: Str, frames: Frames, speed: Int = 2000) -> Text {
  goal = Goal {
    player: Player { speed, size: 1000 },
    start: Point { x: 120_000, y: 210_000 },
    frames,
    spacing: 6,
  }

  match search(boss_doing(body), goal) {
    :found(path) => path.waypoints.map(each => "{each.frame}: {each.position}").join("; ")
    :trapped(frame) => "trapped on {frame}"
  }
}

test "a player who's safe stays still" {
  expect finding("", 100) == "0: 120,210; 100: 120,210"
  expect finding("", 0) == "0: 120,210"
}

test "a player escapes a blast only if they're fast enough" {
  blast = "wait 5 launch spark(x: 121, y: 211, size: 11)"
  expect finding(blast, 20) == "0: 120,210; 6: 120,198; 20: 120,198"

  // Straight away from its center, the player has just over 10.585 pixels to go in six frames.
  expect finding(blast, 20, speed: each(0, 1764)) == "trapped on 6"

  // This player is too slow from one point to the next, but not to every second point.
  expect finding(blast, 20, speed: 1999) == "0: 120,210; 9: 108,198; 20: 108,198"
}

test "a route may end in the middle of a move" {
  expect finding("wait 1 launch spark(x: 120, y: 211, size: 3.5)", 2)
    == "0: 120,210; 1: 120,208; 2: 120,206"
}

test "a player can't slip between the projectiles of a solid wall" {
  wall = `repeat 41 as i { launch spark(x: 6 * i, y: 180, speed: 1) }`

  // On frame 59 the wall is 2 pixels from the bottom edge, and no move stops midway between sparks.
  expect finding(wall, 100) == "trapped on 59"
}

test "a player who starts on the boss is trapped at once" {
  fight = boss_doing("vanish")
  goal = Goal {
    player: Player { speed: 2000, size: 0 },
    start: Point { x: 120_000, y: 62_000 },
    frames: 9,
    spacing: 6,
  }

  expect search(fight, goal) == :trapped(0)
}

test "a pattern is refused once it aims" {
  expect finding("wait 9 turn to aim", 9) == "0: 120,210; 9: 120,210"
  expect finding("wait 9 turn to aim", 10) fails Fault {
    problem: :aims_at_no_player,
    frame: 10,
    ..,
  }
}
