// Tests rules of the language, by what the command prints. world.tests has more, on the frames
// themselves.
import server/scenarios { CommandResult }
import ./main { refused, sparks }

test "a parameter is only inherited through patterns that have a variable of its name"
    with scenarios {
  script = `
    pattern main(n = 9) { launch relay launch keeper }
    pattern relay { launch spark(y: 100) vanish }
    pattern keeper(n) { launch spark(y: 150) vanish }
    pattern spark(n = 1) { accelerate to n }
    `
  expected = """
    frame 3: 3 alive (main 1, spark 2)
      main at 120,60 heading 180 speed 0 size 2
      spark at 120,101 heading 180 speed 1 size 2
      spark at 120,159 heading 180 speed 9 size 2
    5 launched in all, and at most 3 alive, on frame 1

    """
  expect sparks("run fight --frames 3 --show positions", script)
    == CommandResult { stdout: expected }
}

test "`aim` in a launch is the launcher's, even if the child starts elsewhere" with scenarios {
  script = `pattern main { launch b(x: 20, heading: aim, speed: 2) } pattern b {}`
  expected = """
    frame 2: 2 alive (main 1, b 1)
      main at 120,60 heading 180 speed 0 size 2
      b at 21.414,61.414 heading 135 speed 2 size 2
    2 launched in all, and at most 2 alive, on frame 1

    """
  expect sparks("run fight --frames 2 --player 180,120 --show positions", script)
    == CommandResult { stdout: expected }
}

test "the boss's defaults can aim" with scenarios {
  script = `pattern main(angle = aim) { turn to angle }`
  command = each("run fight --frames 1 --player 0,60", "replay fight route")
  result = sparks("{command} --show positions", script, "frame 0 at 0,60\nframe 1 at 0,62")
  expect result.stdout.contains("main at 120,60 heading 270 ")
}

test "`forever` can end one pass and make another on the same frame" with scenarios {
  script = `pattern main { forever { wait frame % 2 launch b } } pattern b {}`
  expected = """
    frame 1: 1 alive (main 1)
    frame 2: 3 alive (main 1, b 2)
    frame 3: 3 alive (main 1, b 2)
    frame 4: 5 alive (main 1, b 4)
    5 launched in all, and at most 5 alive, on frame 4

    """
  expect sparks("run fight --frames 4 --every 1 --show counts", script)
    == CommandResult { stdout: expected }
}

test "a large disc stays until its center is more than its size past an edge" with scenarios {
  script = `pattern main { launch disc(y: -90, heading: 0, speed: 5, size: 100) } pattern disc {}`
  expected = """
    frame 1: 2 alive (main 1, disc 1)
    frame 2: 2 alive (main 1, disc 1)
    frame 3: 2 alive (main 1, disc 1)
    frame 4: 1 alive (main 1)
    2 launched in all, and at most 2 alive, on frame 1

    """
  expect sparks("run fight --frames 4 --every 1 --show counts", script)
    == CommandResult { stdout: expected }
}

const too_many = "this launch would make more than 1,000,000 projectiles"

test "a pattern that splits without end is a mistake" with scenarios {
  set_time_limit(120s)
  script = "pattern main \{\n  forever \{ launch main }\n}"
  expect sparks("run fight --frames 21 --every 19 --show counts", script) == CommandResult {
    ..refused("fight:2:13: on frame 20: {too_many}"),
    stdout: "frame 19: 524288 alive (main 524288)\n",
  }
}

test "a difficulty that scales a number out of range is a mistake" with scenarios {
  script = "pattern main \{ turn scale({each(0, 999_999_999)}, 1000000000) }"
  expect sparks("run fight --difficulty 2", script)
    == refused("fight:1:16: on frame 1: a number is more than a billion from 0")
}

test "a mistake in an `if` is reported at its condition" with scenarios {
  script = """
    pattern main \{
      wait 1
      if frame == 1 \{ vanish }
      else if 1 / (frame - 2) \{ vanish }
    }
    """
  expect sparks("run fight --frames 5 --show counts", script)
    == refused("fight:4:11: on frame 2: division by zero")
}
