// Tests `variant(N)` through each command.
import server/scenarios { CommandResult }
import ./main { refused, sparks }

test "the seed chooses among variants" with scenarios {
  script = `
    pattern main {
      if variant(3) == 0 { launch ring }
      else if variant(3) == 1 { launch wall }
      else { launch fan }
    }
    pattern ring {}
    pattern wall {}
    pattern fan {}
    `
  expected = """
    frame 1: 2 alive (main 1, wall 1)
    2 launched in all, and at most 2 alive, on frame 1

    """
  expect sparks("run fight --seed=4 --frames 1 --show counts", script)
    == CommandResult { stdout: expected }
}

test "a variant can be any of a launch's values, with a negative seed" with scenarios {
  script = `
    pattern main {
      launch s(x: variant(3), y: variant(4.9), heading: variant(1), size: variant(2 * 5))
    }
    pattern s {}
    `
  expected = """
    frame 1: 2 alive (main 1, s 1)
      main at 120,60 heading 180 speed 0 size 2
      s at 2,1 heading 0 speed 0 size 3
    2 launched in all, and at most 2 alive, on frame 1

    """
  expect sparks("run fight --seed=-7 --frames 1 --show positions", script)
    == CommandResult { stdout: expected }
}

test "a variant is exact for the largest seed" with scenarios {
  script = `
    pattern main {
      launch s(x: variant(100), y: variant(97), size: variant(1000000000))
    }
    pattern s {}
    `
  expected = """
    frame 1: 2 alive (main 1, s 1)
      main at 120,60 heading 180 speed 0 size 2
      s at 7,78 heading 180 speed 0 size 854775807
    2 launched in all, and at most 2 alive, on frame 1

    """
  expect sparks("run fight --seed=9223372036854775807 --frames 1 --show positions", script)
    == CommandResult { stdout: expected }
}

test "a variant works in a default and in a child, and moves no draw" with scenarios {
  script = `
    pattern main {
      launch shell(x: 10 * variant(4), y: random(0, 240))
    }
    pattern shell(late = variant(5)) {
      wait late
      launch spark(x: 100 + variant(4), y: random(0, 240))
    }
    pattern spark {}
    `
  expected = """
    frame 4: 3 alive (main 1, shell 1, spark 1)
      main at 120,60 heading 180 speed 0 size 2
      shell at 30,168.138 heading 180 speed 0 size 2
      spark at 103,66.9 heading 180 speed 0 size 2
    3 launched in all, and at most 3 alive, on frame 4

    """
  expect sparks("run fight --seed=7 --frames 4 --show positions", script)
    == CommandResult { stdout: expected }
}

test "a variable, a parameter and a pattern can be called `variant`" with scenarios {
  script = `
    pattern main {
      let variant = variant(3) + 10
      launch variant
    }
    pattern variant(variant) {
      launch s(x: variant, y: variant(variant))
    }
    pattern s {}
    `
  expected = """
    frame 2: 3 alive (main 1, variant 1, s 1)
      main at 120,60 heading 180 speed 0 size 2
      variant at 120,60 heading 180 speed 0 size 2
      s at 12,5 heading 180 speed 0 size 2
    3 launched in all, and at most 3 alive, on frame 2

    """
  expect sparks("run fight --seed=29 --frames 2 --show positions", script)
    == CommandResult { stdout: expected }
}

test "fewer than one variant is a mistake, with its line and frame" with scenarios {
  script = "pattern main \{\n  wait 2\n  turn variant(0.9)\n}\n"
  expect sparks("run fight --frames 10 --show counts", script)
    == refused("fight:3:3: on frame 3: variant's number is less than 1")
}

// The rock falls at x 20 with an even seed, and at x 120 with an odd one.
const two_lanes = `
  pattern main { launch rock(x: 20 + 100 * variant(2), y: 200, speed: 1) }
  pattern rock {}
  `

test "a replay's variant goes by the heading's seed, unless one is given" with scenarios {
  (written, option, is_hit) =
    each((2, "", true), (3, "", false), (2, " --seed 3", false), (3, " --seed 2", true))
  route = """
    # --difficulty 0.5 --seed {written} --speed 2 --size 1
    frame 0 at 20,210
    frame 20 at 20,210
    """
  hit = """
    frame 8: 2 alive (main 1, rock 1)
    failed on frame 8: the player at 20,210 was hit by rock at 20,207

    """
  expect sparks("replay fight route --show counts{option}", two_lanes, route)
    == if is_hit {
      CommandResult { exit_code: 1, stdout: hit }
    } else {
      CommandResult { stdout: "frame 20: 2 alive (main 1, rock 1)\nsurvived to frame 20\n" }
    }
}

test "dodge searches the seed's variant" with scenarios {
  expect sparks("dodge fight --seed 3 --frames 20 --speed 0", two_lanes)
    == CommandResult { exit_code: 1, stdout: "no route on a grid of 6 pixels survives frame 8\n" }
  expect sparks("dodge fight --seed 2 --frames 20 --speed 0", two_lanes).exit_code == 0
}

test "a survey gives each seed's variant its own line" with scenarios {
  expected = """
    difficulty 1, seed 0: room 20 or more
    difficulty 1, seed 1: no route survives frame 8
    difficulty 1, seed 2: room 20 or more
    difficulty 1: passed 2 of 3, worst seed 1

    """
  expect sparks("survey fight -d 1 --seeds 0..2 --frames 20 --speed 0", two_lanes)
    == CommandResult { exit_code: 1, stdout: expected }
}
