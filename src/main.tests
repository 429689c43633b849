// These tests run the real main on a simulated machine.
import server/scenarios { CommandResult, run_command, write_file }

// Runs a command on a machine where the file `fight` holds this script, and `route` this route.
pub fn sparks(arguments: Str, script: Str, route: Str = "") -> CommandResult {
  var result = CommandResult {}
  scenarios.run(main, autostart: false, () => {
    write_file("fight", script)
    write_file("route", route)
    result = run_command(arguments)
  })

  result
}

pub fn refused(message: Str) -> CommandResult {
  CommandResult { exit_code: 2, stderr: "sparks: {message}\n" }
}

const rings = `
  pattern main {
    forever {
      repeat scale(2, 6) as i { launch spark(heading: i * 10, speed: 50) }
      wait 10
    }
  }
  pattern spark {}
  `

test "run prints every Nth frame, the last frame and the totals" with scenarios {
  expected = """
    frame 2: 5 alive (main 1, spark 4)
    frame 4: 1 alive (main 1)
    frame 5: 1 alive (main 1)
    5 launched in all, and at most 5 alive, on frame 1

    """
  expect sparks("run fight --frames 5 --every 2 --show counts", rings)
    == CommandResult { stdout: expected }
}

test "the difficulty scales a pattern" with scenarios {
  (difficulty, alive) = each(("-0.25", 2), ("0", 3), ("1", 7), ("1.25", 8))
  result = sparks("run fight --frames 1 --difficulty {difficulty}", rings)
  expect result.stdout.starts_with("frame 1: {alive} alive")
}

test "a difficulty that scales a number out of range is a mistake" with scenarios {
  script = "pattern main \{ turn scale({each(0, 999_999_999)}, 1000000000) }"
  expect sparks("run fight --difficulty 2", script)
    == refused("fight:1:16: on frame 1: a number is more than a billion from 0")
}

test "the seed and the player's position reach the script" with scenarios {
  script = `pattern main { turn random(0, 360) accelerate random(1, 2) wait 1 turn to aim }`
  result = sparks("run fight --frames 2 --seed 7 --player 121.217,0 --show positions", script)
  expect result.stdout.contains("main at 121.217,58.331 heading 0 ")
}

test "the boss's defaults can aim" with scenarios {
  script = `pattern main(angle = aim) { turn to angle }`
  command = each("run fight --frames 1 --player 0,60", "replay fight route")
  result = sparks("{command} --show positions", script, "frame 0 at 0,60\nframe 1 at 0,62")
  expect result.stdout.contains("main at 120,60 heading 270 ")
}

test "a mistake in the script is refused with its line" with scenarios {
  (script, message) = each(
    ("pattern main \{\n  wait for\n}", "fight:2:8: unknown name `for`"),
    ("pattern main \{\n  wait 3\n  turn 1 / 0\n}", "fight:3:3: on frame 4: division by zero"),
  )
  expect sparks("run fight", script) == refused(message)
}

test "a script may have a byte-order mark and CR LF line ends" with scenarios {
  expect sparks("run fight", "\u{feff}pattern main \{\r\n  wait 1 # rest\r\n}\r\n").exit_code == 0
}

test "a missing script is refused" with scenarios {
  expect sparks("run other", rings) == refused("other: no such file or folder")
}

test "a large disc stays until its center is more than its size past an edge" with scenarios {
  script = `pattern main { launch disc(y: -90, heading: 0, speed: 5, size: 100) } pattern disc {}`
  expected = """
    frame 1: 2 alive (main 1, disc 1)
    frame 2: 2 alive (main 1, disc 1)
    frame 3: 2 alive (main 1, disc 1)
    frame 4: 1 alive (main 1)
    2 launched in all, and at most 2 alive, on frame 1

    """
  expect sparks("run fight --frames 4 --every 1 --show counts", script)
    == CommandResult { stdout: expected }
}

pub const lost = "warning: this launch is too far past an edge, so it makes nothing"

test "dodge warns of rain that's launched too high to fall" with scenarios {
  rain =
    "pattern main \{\n  wait 3\n  forever \{ launch drop(y: -80, speed: 2) }\n}\npattern drop \{}"
  route = """
    # This route survives 200 frames. Replay it with these options:
    # --difficulty 0.5 --seed 1 --speed 2 --size 1
    frame 0 at 120,210
    frame 200 at 120,210    # wait for 200 frames

    """
  expect sparks("dodge fight --frames 200", rain)
    == CommandResult { stdout: route, stderr: "sparks: fight:3:13: on frame 4: {lost}\n" }
}

test "every command warns once of the first lost launch that it meets, however it ends"
    with scenarios {
  command = each("run fight --frames 5", "dodge fight --frames 5", "replay fight route")
  first = each(1..7)

  // On frame 3, one of these runs before the launches and one after. `met` is the last frame on
  // which the command gets to the launches.
  (before, after, met) = each(
    ("", "", 5),
    ("turn 1 / 0", "", 2),
    ("", "turn 1 / 0", 3),
    ("launch p(size: 400)", "", if command.starts_with("run") { 5 } else { 3 }),
  )
  launches = "launch p(x: 300) launch p(y: -60.001) launch p(x: 341, size: 100)"
  script = """
    pattern main \{ forever \{
    if frame == 3 \{ {before} }
    if frame >= {first} \{ {launches} }
    if frame == 3 \{ {after} }
    } } pattern p \{}
    """
  route = "frame 0 at 120,210\nframe 5 at 120,210"

  // Apart from the warning, it's as if the lost launches weren't there.
  plain = sparks(command, script.replace(launches, "launch p(x: 300)"), route)
  warning = if first <= met { "sparks: fight:3:34: on frame {first}: {lost}\n" } else { "" }
  expect not plain.stderr.contains("warning")
  expect sparks(command, script, route) == CommandResult { ..plain, stderr: warning + plain.stderr }
}

const too_many = "this launch would make more than 1,000,000 projectiles"

test "a pattern that splits without end is a mistake" with scenarios {
  set_time_limit(120s)
  script = "pattern main \{\n  forever \{ launch main }\n}"
  expect sparks("run fight --frames 21 --every 19 --show counts", script) == CommandResult {
    ..refused("fight:2:13: on frame 20: {too_many}"),
    stdout: "frame 19: 524288 alive (main 524288)\n",
  }
}

test "the seed chooses among variants" with scenarios {
  script = `
    pattern main {
      if variant(3) == 0 { launch ring }
      else if variant(3) == 1 { launch wall }
      else { launch fan }
    }
    pattern ring {}
    pattern wall {}
    pattern fan {}
    `
  expected = """
    frame 1: 2 alive (main 1, wall 1)
    2 launched in all, and at most 2 alive, on frame 1

    """
  expect sparks("run fight --seed=4 --frames 1 --show counts", script)
    == CommandResult { stdout: expected }
}

test "a variant can be any of a launch's values, with a negative seed" with scenarios {
  script = `
    pattern main {
      launch s(x: variant(3), y: variant(4.9), heading: variant(1), size: variant(2 * 5))
    }
    pattern s {}
    `
  expected = """
    frame 1: 2 alive (main 1, s 1)
      main at 120,60 heading 180 speed 0 size 2
      s at 2,1 heading 0 speed 0 size 3
    2 launched in all, and at most 2 alive, on frame 1

    """
  expect sparks("run fight --seed=-7 --frames 1 --show positions", script)
    == CommandResult { stdout: expected }
}

test "a variant is exact for the largest seed" with scenarios {
  script = `
    pattern main {
      launch s(x: variant(100), y: variant(97), size: variant(1000000000))
    }
    pattern s {}
    `
  expected = """
    frame 1: 2 alive (main 1, s 1)
      main at 120,60 heading 180 speed 0 size 2
      s at 7,78 heading 180 speed 0 size 854775807
    2 launched in all, and at most 2 alive, on frame 1

    """
  expect sparks("run fight --seed=9223372036854775807 --frames 1 --show positions", script)
    == CommandResult { stdout: expected }
}

test "a variant works in a default and in a child, and moves no draw" with scenarios {
  script = `
    pattern main {
      launch shell(x: 10 * variant(4), y: random(0, 240))
    }
    pattern shell(late = variant(5)) {
      wait late
      launch spark(x: 100 + variant(4), y: random(0, 240))
    }
    pattern spark {}
    `
  expected = """
    frame 4: 3 alive (main 1, shell 1, spark 1)
      main at 120,60 heading 180 speed 0 size 2
      shell at 30,168.138 heading 180 speed 0 size 2
      spark at 103,66.9 heading 180 speed 0 size 2
    3 launched in all, and at most 3 alive, on frame 4

    """
  expect sparks("run fight --seed=7 --frames 4 --show positions", script)
    == CommandResult { stdout: expected }
}

test "a variable, a parameter and a pattern can be called `variant`" with scenarios {
  script = `
    pattern main {
      let variant = variant(3) + 10
      launch variant
    }
    pattern variant(variant) {
      launch s(x: variant, y: variant(variant))
    }
    pattern s {}
    `
  expected = """
    frame 2: 3 alive (main 1, variant 1, s 1)
      main at 120,60 heading 180 speed 0 size 2
      variant at 120,60 heading 180 speed 0 size 2
      s at 12,5 heading 180 speed 0 size 2
    3 launched in all, and at most 3 alive, on frame 2

    """
  expect sparks("run fight --seed=29 --frames 2 --show positions", script)
    == CommandResult { stdout: expected }
}

test "fewer than one variant is a mistake, with its line and frame" with scenarios {
  script = "pattern main \{\n  wait 2\n  turn variant(0.9)\n}\n"
  expect sparks("run fight --frames 10 --show counts", script)
    == refused("fight:3:3: on frame 3: variant's number is less than 1")
}

// The rock falls at x 20 with an even seed, and at x 120 with an odd one.
const two_lanes = `
  pattern main { launch rock(x: 20 + 100 * variant(2), y: 200, speed: 1) }
  pattern rock {}
  `

test "a replay's variant goes by the heading's seed, unless one is given" with scenarios {
  (written, option, is_hit) =
    each((2, "", true), (3, "", false), (2, " --seed 3", false), (3, " --seed 2", true))
  route = """
    # --difficulty 0.5 --seed {written} --speed 2 --size 1
    frame 0 at 20,210
    frame 20 at 20,210
    """
  hit = """
    frame 8: 2 alive (main 1, rock 1)
    failed on frame 8: the player at 20,210 was hit by rock at 20,207

    """
  expect sparks("replay fight route --show counts{option}", two_lanes, route)
    == if is_hit {
      CommandResult { exit_code: 1, stdout: hit }
    } else {
      CommandResult { stdout: "frame 20: 2 alive (main 1, rock 1)\nsurvived to frame 20\n" }
    }
}

test "dodge searches the seed's variant" with scenarios {
  expect sparks("dodge fight --seed 3 --frames 20 --speed 0", two_lanes)
    == CommandResult { exit_code: 1, stdout: "no route on a grid of 6 pixels survives frame 8\n" }
  expect sparks("dodge fight --seed 2 --frames 20 --speed 0", two_lanes).exit_code == 0
}

test "a survey gives each seed's variant its own line" with scenarios {
  expected = """
    difficulty 1, seed 0: room 20 or more
    difficulty 1, seed 1: no route survives frame 8
    difficulty 1, seed 2: room 20 or more
    difficulty 1: passed 2 of 3, worst seed 1

    """
  expect sparks("survey fight -d 1 --seeds 0..2 --frames 20 --speed 0", two_lanes)
    == CommandResult { exit_code: 1, stdout: expected }
}

test "a picture shows each projectile's glyph, unless the player or an older one is there"
    with scenarios {
  script = `
    pattern main looks "B" {
      repeat 8 as i { launch petal(heading: 45 * i, speed: 10) }
      launch petal
      launch petal(x: 40, y: 200)
      launch petal(x: 240, y: 240)
      launch petal(x: -1, y: 100)
    }
    pattern petal looks "o" {}
    `
  expected = """
    frame 5: 13 alive (main 1, petal 12)
    +------------------------------------------------------------+
    |                                                            |
    |                                                            |
    |                              o                             |
    |                      o              o                      |
    |                                                            |
    |                                                            |
    |                                                            |
    |                    o         B         o                   |
    |                                                            |
    |                                                            |
    |                                                            |
    |                      o              o                      |
    |                              o                             |
    |                                                            |
    |                                                            |
    |                                                            |
    |                                                            |
    |                                                            |
    |                                                            |
    |                                                            |
    |                                                            |
    |                                                            |
    |                                                            |
    |                                                            |
    |                                                            |
    |          @                                                 |
    |                                                            |
    |                                                            |
    |                                                            |
    |                                                           o|
    +------------------------------------------------------------+
    13 launched in all, and at most 13 alive, on frame 1

    """
  expect sparks("run fight --frames 5 --player 40,200", script)
    == CommandResult { stdout: expected }
}

test "a parameter is only inherited through patterns that have a variable of its name"
    with scenarios {
  script = `
    pattern main(n = 9) { launch relay launch keeper }
    pattern relay { launch spark(y: 100) vanish }
    pattern keeper(n) { launch spark(y: 150) vanish }
    pattern spark(n = 1) { accelerate to n }
    `
  expected = """
    frame 3: 3 alive (main 1, spark 2)
      main at 120,60 heading 180 speed 0 size 2
      spark at 120,101 heading 180 speed 1 size 2
      spark at 120,159 heading 180 speed 9 size 2
    5 launched in all, and at most 3 alive, on frame 1

    """
  expect sparks("run fight --frames 3 --show positions", script)
    == CommandResult { stdout: expected }
}

test "`aim` in a launch is the launcher's, even if the child starts elsewhere" with scenarios {
  script = `pattern main { launch b(x: 20, heading: aim, speed: 2) } pattern b {}`
  expected = """
    frame 2: 2 alive (main 1, b 1)
      main at 120,60 heading 180 speed 0 size 2
      b at 21.414,61.414 heading 135 speed 2 size 2
    2 launched in all, and at most 2 alive, on frame 1

    """
  expect sparks("run fight --frames 2 --player 180,120 --show positions", script)
    == CommandResult { stdout: expected }
}

test "`forever` can end one pass and make another on the same frame" with scenarios {
  script = `pattern main { forever { wait frame % 2 launch b } } pattern b {}`
  expected = """
    frame 1: 1 alive (main 1)
    frame 2: 3 alive (main 1, b 2)
    frame 3: 3 alive (main 1, b 2)
    frame 4: 5 alive (main 1, b 4)
    5 launched in all, and at most 5 alive, on frame 4

    """
  expect sparks("run fight --frames 4 --every 1 --show counts", script)
    == CommandResult { stdout: expected }
}

test "a mistake in an `if` is reported at its condition" with scenarios {
  script = """
    pattern main \{
      wait 1
      if frame == 1 \{ vanish }
      else if 1 / (frame - 2) \{ vanish }
    }
    """
  expect sparks("run fight --frames 5 --show counts", script)
    == refused("fight:4:11: on frame 2: division by zero")
}
