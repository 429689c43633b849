// Runs the real main on a simulated machine. This file has what the commands share, and `run`. The
// other subjects' tests import `sparks` from here.
import server/scenarios { CommandResult, run_command, write_file }

// Runs a command on a machine where the file `fight` holds this script, and `route` this route.
pub fn sparks(arguments: Str, script: Str, route: Str = "") -> CommandResult {
  var result = CommandResult {}
  scenarios.run(main, autostart: false, () => {
    write_file("fight", script)
    write_file("route", route)
    result = run_command(arguments)
  })

  result
}

pub fn refused(message: Str) -> CommandResult {
  CommandResult { exit_code: 2, stderr: "sparks: {message}\n" }
}

// Reading a script

test "a missing script is refused" with scenarios {
  expect sparks("run other", rings) == refused("other: no such file or folder")
}

test "a script may have a byte-order mark and CR LF line ends" with scenarios {
  expect sparks("run fight", "\u{feff}pattern main \{\r\n  wait 1 # rest\r\n}\r\n").exit_code == 0
}

test "a mistake in the script is refused with its line" with scenarios {
  (script, message) = each(
    ("pattern main \{\n  wait for\n}", "fight:2:8: unknown name `for`"),
    ("pattern main \{\n  wait 3\n  turn 1 / 0\n}", "fight:3:3: on frame 4: division by zero"),
  )
  expect sparks("run fight", script) == refused(message)
}

// The run command

const rings = `
  pattern main {
    forever {
      repeat scale(2, 6) as i { launch spark(heading: i * 10, speed: 50) }
      wait 10
    }
  }
  pattern spark {}
  `

test "run prints every Nth frame, the last frame and the totals" with scenarios {
  expected = """
    frame 2: 5 alive (main 1, spark 4)
    frame 4: 1 alive (main 1)
    frame 5: 1 alive (main 1)
    5 launched in all, and at most 5 alive, on frame 1

    """
  expect sparks("run fight --frames 5 --every 2 --show counts", rings)
    == CommandResult { stdout: expected }
}

test "a picture shows each projectile's glyph, unless the player or an older one is there"
    with scenarios {
  script = `
    pattern main looks "B" {
      repeat 8 as i { launch petal(heading: 45 * i, speed: 10) }
      launch petal
      launch petal(x: 40, y: 200)
      launch petal(x: 240, y: 240)
      launch petal(x: -1, y: 100)
    }
    pattern petal looks "o" {}
    `
  expected = """
    frame 5: 13 alive (main 1, petal 12)
    +------------------------------------------------------------+
    |                                                            |
    |                                                            |
    |                              o                             |
    |                      o              o                      |
    |                                                            |
    |                                                            |
    |                                                            |
    |                    o         B         o                   |
    |                                                            |
    |                                                            |
    |                                                            |
    |                      o              o                      |
    |                              o                             |
    |                                                            |
    |                                                            |
    |                                                            |
    |                                                            |
    |                                                            |
    |                                                            |
    |                                                            |
    |                                                            |
    |                                                            |
    |                                                            |
    |                                                            |
    |                                                            |
    |          @                                                 |
    |                                                            |
    |                                                            |
    |                                                            |
    |                                                           o|
    +------------------------------------------------------------+
    13 launched in all, and at most 13 alive, on frame 1

    """
  expect sparks("run fight --frames 5 --player 40,200", script)
    == CommandResult { stdout: expected }
}

test "the difficulty scales a pattern" with scenarios {
  (difficulty, alive) = each(("-0.25", 2), ("0", 3), ("1", 7), ("1.25", 8))
  result = sparks("run fight --frames 1 --difficulty {difficulty}", rings)
  expect result.stdout.starts_with("frame 1: {alive} alive")
}

test "the seed and the player's position reach the script" with scenarios {
  script = `pattern main { turn random(0, 360) accelerate random(1, 2) wait 1 turn to aim }`
  result = sparks("run fight --frames 2 --seed 7 --player 121.217,0 --show positions", script)
  expect result.stdout.contains("main at 121.217,58.331 heading 0 ")
}

// The warning of a lost launch

pub const lost = "warning: this launch is too far past an edge, so it makes nothing"

test "dodge warns of rain that's launched too high to fall" with scenarios {
  rain =
    "pattern main \{\n  wait 3\n  forever \{ launch drop(y: -80, speed: 2) }\n}\npattern drop \{}"
  route = """
    # This route survives 200 frames. Replay it with these options:
    # --difficulty 0.5 --seed 1 --speed 2 --size 1
    frame 0 at 120,210
    frame 200 at 120,210    # wait for 200 frames

    """
  expect sparks("dodge fight --frames 200", rain)
    == CommandResult { stdout: route, stderr: "sparks: fight:3:13: on frame 4: {lost}\n" }
}

test "every command warns once of the first lost launch that it meets, however it ends"
    with scenarios {
  command = each("run fight --frames 5", "dodge fight --frames 5", "replay fight route")
  first = each(1..7)

  // On frame 3, one of these runs before the launches and one after. `met` is the last frame on
  // which the command gets to the launches.
  (before, after, met) = each(
    ("", "", 5),
    ("turn 1 / 0", "", 2),
    ("", "turn 1 / 0", 3),
    ("launch p(size: 400)", "", if command.starts_with("run") { 5 } else { 3 }),
  )
  launches = "launch p(x: 300) launch p(y: -60.001) launch p(x: 341, size: 100)"
  script = """
    pattern main \{ forever \{
    if frame == 3 \{ {before} }
    if frame >= {first} \{ {launches} }
    if frame == 3 \{ {after} }
    } } pattern p \{}
    """
  route = "frame 0 at 120,210\nframe 5 at 120,210"

  // Apart from the warning, it's as if the lost launches weren't there.
  plain = sparks(command, script.replace(launches, "launch p(x: 300)"), route)
  warning = if first <= met { "sparks: fight:3:34: on frame {first}: {lost}\n" } else { "" }
  expect not plain.stderr.contains("warning")
  expect sparks(command, script, route) == CommandResult { ..plain, stderr: warning + plain.stderr }
}
