import server/scenarios { CommandResult }
import ./helpers { boss_doing }
import ./main { sparks }
import ./route_file

// Replays a route, whose lines are split by semicolons, for a player of speed 5 and radius 1.
fn outcome(body: Str, waypoints: Str) -> Text {
  path = route_file.parse(waypoints.replace(";", "\n")).route
  ending = replay(boss_doing(body), path, Player { speed: 5000, size: 1000 }, _ => {})
  what = match ending.mishap {
    none => "survived"
    some(:too_fast) => "too fast"
    some(:off_field) => "off the field"
    some(:hit(_)) => "hit"
    some(:crossed(_)) => "crossed"
  }

  "{what} {ending.world.frame}"
}

// What's printed

// The boss falls straight down, and is on the usual starting point on frame 50.
const falling = `pattern main { accelerate 3 }`

test "replay prints snapshots, and says that the player survived" with scenarios {
  route = "frame 0 at 120,210\nframe 2 at 124,210\nframe 60 at 124,210"
  expect sparks("replay fight route --every 30 --show counts", falling, route) == CommandResult {
    stdout: "frame 30: 1 alive (main 1)\nframe 60: 1 alive (main 1)\nsurvived to frame 60\n",
  }
}

test "replay says what went wrong, and when" with scenarios {
  route = "frame 0 at 120,210\nframe 2 at 124,210\nframe 60 at 124,210"
  (option, verdict) = each(
    ("--speed 1.999", "failed on frame 1: the player at 122,210 moved faster than their speed\n"),
    ("--size 2", "failed on frame 50: the player at 124,210 was hit by main at 120,210\n"),
  )
  result = sparks("replay fight route {option}", falling, route)
  expect result.exit_code == 1 and result.stdout.ends_with(verdict)
}

// Moves

test "a diagonal move is no faster than a straight one" {
  expect outcome("", "frame 0 at 0,0; frame 2 at 6,8") == "survived 2"
  expect outcome("", "frame 0 at 0,0; frame 2 at 6,8.001") == "too fast 1"
}

test "a slanting move at exactly the player's speed isn't too fast" with scenarios {
  route = """
    # This route survives 10 frames. Replay it with these options:
    # --difficulty 0.5 --seed 1 --speed 2 --size 1
    frame 0 at 120,210
    frame 13 at 130,234
    frame 42 at 115,178
    """
  expect sparks("replay fight route --show counts", `pattern main {}`, route)
    == CommandResult { stdout: "frame 42: 1 alive (main 1)\nsurvived to frame 42\n" }
}

test "a move that's the least bit too long fails on its first frame" with scenarios {
  route = "frame 0 at 120,210\nframe 13 at 130,234\nframe 26 at 120,209.999\n"
  expected = """
    frame 14: 1 alive (main 1)
    failed on frame 14: the player at 129.231,232.154 moved faster than their speed

    """
  expect sparks("replay fight route --show counts", `pattern main {}`, route)
    == CommandResult { exit_code: 1, stdout: expected }
}

type Offset = Int where -100_000 <= it <= 100_000
type MoveFrames = Int where 1 <= it <= 200

// The second move is tried at the least speed that's enough for it, and at a thousandth less.
test "a move is too fast exactly if it's longer than the speed times its frames" (
  dx: Offset,
  dy: Offset,
  rest: MoveFrames,
  frames: MoveFrames,
) {
  var path = Route.starting_at(Point { x: 120_000, y: 120_000 })
  path.add(route.Waypoint { frame: rest, position: path.position_on(0) })
  path.add(route.Waypoint {
    frame: rest + frames,
    position: Point { x: 120_000 + dx, y: 120_000 + dy },
  })

  var speed = 0
  while (speed * frames).pow(2) < dx * dx + dy * dy { speed += 1 }
  enough = replay(boss_doing("vanish"), path, Player { speed, size: 0 }, _ => {})
  expect enough.mishap is none and enough.world.frame == rest + frames
  if speed == 0 { return }

  short = replay(boss_doing("vanish"), path, Player { speed: speed - 1, size: 0 }, _ => {})
  expect short.mishap is some(:too_fast) and short.world.frame == rest + 1
}

test "the highest speed is enough for the longest move" {
  path = route_file.parse("frame 0 at 0,0\nframe 1000000000 at 240,240").route
  expect not is_too_fast(1_000_000_000_000, path, 1) and is_too_fast(0, path, 1)
}

test "on one frame, speed is reported first, then leaving the field, and then a hit" {
  var path = Route.starting_at(Point { x: 0, y: 0 })
  path.add(route.Waypoint { frame: 1, position: Point { x: -2, y: 0 } })
  fight = boss_doing("launch spark(x: 0, y: 0)")
  expect replay(fight, path, Player { speed: 1, size: 0 }, _ => {}).mishap is some(:too_fast)
  expect replay(fight, path, Player { speed: 2, size: 0 }, _ => {}).mishap is some(:off_field)
}

test "a route that leaves the field fails" {
  var path = Route.starting_at(Point { x: 0, y: 0 })
  path.add(route.Waypoint { frame: 1, position: Point { x: -1, y: 0 } })
  expect replay(boss_doing(""), path, Player { speed: 1, size: 0 }, _ => {}).mishap
    is some(:off_field)
}

// Hits

test "touching counts as a hit, even on frame 0" {
  expect outcome("", "frame 0 at 123,60") == "hit 0"
  expect outcome("", "frame 0 at 123.001,60") == "survived 0"
}

test "a projectile can hit on the frame that it's launched, but not once it has vanished" {
  expect outcome("wait 2 launch spark(x: 0, y: 0)", "frame 0 at 0,0; frame 3 at 0,0") == "hit 3"
  expect outcome("vanish", "frame 0 at 124,60; frame 1 at 120,60") == "survived 1"
}

test "a projectile beyond the edge can reach in" {
  expect outcome("launch spark(x: -9, y: 0, size: 8)", "frame 0 at 0,0; frame 1 at 0,0") == "hit 1"
}

test "a projectile's last move counts, unless it has vanished" {
  expect outcome("accelerate 1000000000", "frame 0 at 123,210; frame 1 at 123,210") == "crossed 1"
  expect outcome("accelerate 1000000000", "frame 0 at 123.001,210; frame 1 at 123.001,210")
    == "survived 1"
  expect outcome("accelerate 400 vanish", "frame 0 at 120,210; frame 1 at 120,210") == "survived 1"
}

test "the largest and fastest projectile hits only if it grazes the player" {
  disc = "launch spark(x: -1000000000, y: -500000000, speed: 1000000000, size: 1000000000)"
  expect outcome(disc, "frame 0 at 1,0; frame 3 at 1,0") == "crossed 2"
  expect outcome(disc, "frame 0 at 1.001,0; frame 3 at 1.001,0") == "survived 3"
}

test "a pattern aims at where the route has the player on that frame" {
  body = "wait 9 launch spark(heading: aim, speed: 10)"
  expect outcome(body, "frame 0 at 120,110; frame 10 at 160,90; frame 30 at 160,90") == "hit 15"
}

test "replay names the oldest to touch between frames, even if it has left play" with scenarios {
  script = `
    pattern main {
      launch wide(x: 123.001, y: 100, speed: 400)
      launch graze(x: 117, y: 100, speed: 400)
      launch square(x: 120, y: 100, speed: 150)
    }
    pattern wide {} pattern graze {} pattern square {}
    `
  expected = """
    frame 2: 2 alive (main 1, square 1)
    failed on frame 2: the player at 120,210 was hit by graze between frames 1 and 2

    """
  route = "frame 0 at 120,210\nframe 10 at 120,210"
  expect sparks("replay fight route --show counts", script, route)
    == CommandResult { exit_code: 1, stdout: expected }
}

test "a player can't dash through a projectile that's at rest" with scenarios {
  expected = """
    frame 2: 1 alive (main 1)
    failed on frame 2: the player at 120,55 was hit by main between frames 1 and 2

    """
  route = "frame 0 at 120,75\nframe 3 at 120,45"
  expect sparks("replay fight route --speed 10 --show counts", `pattern main {}`, route)
    == CommandResult { exit_code: 1, stdout: expected }
}

test "a projectile doesn't hit where it was earlier, or will be later" with scenarios {
  script = `
    pattern main {
      launch lead(x: 114, y: 210, heading: 90, speed: 10)
      launch brief(x: 115, y: 210)
      wait 2
      launch late(x: 125, y: 210)
    }
    pattern lead {} pattern brief { vanish } pattern late {}
    `
  route = "frame 0 at 100,210\nframe 5 at 150,210"
  expect sparks("replay fight route --speed 10 --show counts", script, route)
    == CommandResult { stdout: "frame 5: 3 alive (main 1, lead 1, late 1)\nsurvived to frame 5\n" }
}
