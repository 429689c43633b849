import server/scenarios { CommandResult }
import ./main { lost, refused, sparks }

// A line for each seed

test "survey gives each seed's room, for each difficulty in the order given" with scenarios {
  gate = `
    pattern main {
      let gap = random(60, 180)
      repeat 61 as i {
        if abs(4 * i - gap) > scale(16, 6) { launch brick(x: 4 * i, y: 150, speed: 6) }
      }
    }
    pattern brick {}
    `
  expected = """
    difficulty 1, seed 1: room 4, tightest on frame 15
    difficulty 1, seed 2: room 3, tightest on frame 15
    difficulty 1, seed 3: room 4, tightest on frame 15
    difficulty 1, seed 4: room 4, tightest on frame 15
    difficulty 1, seed 5: room 4, tightest on frame 15
    difficulty 1: passed 4 of 5, worst seed 2
    difficulty 0.25, seed 1: room 12, tightest on frame 15
    difficulty 0.25, seed 2: room 10, tightest on frame 14
    difficulty 0.25, seed 3: room 12, tightest on frame 15
    difficulty 0.25, seed 4: room 11, tightest on frame 15
    difficulty 0.25, seed 5: room 12, tightest on frame 15
    difficulty 0.25: passed 5 of 5, worst seed 2

    """
  options = "--difficulties 1,0.250 --seeds 1..5 --need 4 --frames 16 --speed 4 --grid 12"
  expect sparks("survey fight {options}", gate) == CommandResult { exit_code: 1, stdout: expected }
}

test "survey carries on past a fight that aims or has no route" with scenarios {
  moody = `
    pattern main {
      let mood = random(0, 3)
      wait random(1, 6)
      if mood < 1 { turn to aim }
      wait 6
      if mood < difficulty { launch p(y: 210) }
    }
    pattern p {}
    `
  expected = """
    difficulty 0, seed -2: room 20 or more
    difficulty 0, seed -1: room 20 or more
    difficulty 0, seed 0: room 20 or more
    difficulty 0, seed 1: room 20 or more
    difficulty 0, seed 2: aims on frame 5
    difficulty 0, seed 3: room 20 or more
    difficulty 0: passed 5 of 6, worst seed 2
    difficulty 2, seed -2: no route survives frame 12
    difficulty 2, seed -1: no route survives frame 11
    difficulty 2, seed 0: no route survives frame 11
    difficulty 2, seed 1: room 20 or more
    difficulty 2, seed 2: aims on frame 5
    difficulty 2, seed 3: room 20 or more
    difficulty 2: passed 2 of 6, worst seed -1

    """
  expect sparks("survey fight --difficulties 0,2 --seeds=-2..3 --frames 15 --speed 0", moody)
    == CommandResult { exit_code: 1, stdout: expected }
}

test "a survey measures the room beside a crowd of fast sparks" with scenarios {
  script = `
    pattern main {
      repeat 300 {
        launch b(x: 130 + random(0, 2), y: 180 + random(0, 2), speed: 20, size: random(1, 3))
      }
    }
    pattern b {}
    `
  expected = """
    difficulty 1, seed 1: room 6, tightest on frame 3
    difficulty 1, seed 2: room 6, tightest on frame 3
    difficulty 1, seed 3: room 6, tightest on frame 3
    difficulty 1: passed 3 of 3, worst seed 1

    """
  expect sparks("survey fight -d 1 --seeds 1..3 --frames 5 --speed 0 --need 6", script)
    == CommandResult { stdout: expected }
}

test "a survey can have 1,000 seeds, at either end of their range" with scenarios {
  first = each(Int.min_value(), -500, Int.max_value() - 999)
  script = `pattern main(start = random(0, 1)) {}`
  result = sparks("survey fight -d 1 --seeds {first}..{first + 999} --frames 0 --grid 240", script)
  expect result.exit_code == 0 and result.stdout.lines().size == 1001
  expect result.stdout.ends_with("passed 1000 of 1000, worst seed {first}\n")
}

// One line for any seed

test "a fight that draws nothing gets one line for any seed" with scenarios {
  script = `
    pattern main {
      wait 2
      launch p(x: 120 + scale(23.001, 3.001), y: 100, speed: 400)
      if difficulty == 0.5 { launch p(y: 202) }
    }
    pattern p {}
    `
  expected = """
    difficulty 0, any seed: room 20 or more
    difficulty 0: passed 10 of 10, worst seed 1
    difficulty 0.5, any seed: room 4, tightest on frame 3
    difficulty 0.5: passed 10 of 10, worst seed 1
    difficulty 1, any seed: room 0, tightest on frame 4
    difficulty 1: passed 10 of 10, worst seed 1

    """
  expect sparks("survey fight --frames 6 --speed 0", script) == CommandResult { stdout: expected }
}

test "seeds matter only at the difficulties whose search gets as far as a draw" with scenarios {
  script = `
    pattern main {
      wait random(2, 2)
      launch p(x: scale(130, 120), y: 210)
      wait 1
      launch p(x: random(105, 112), y: 210)
    }
    pattern p {}
    `
  expected = """
    difficulty 0, seed 1: room 6, tightest on frame 3
    difficulty 0, seed 2: room 6, tightest on frame 3
    difficulty 0, seed 3: room 6, tightest on frame 3
    difficulty 0: passed 3 of 3, worst seed 1
    difficulty 1, any seed: no route survives frame 3
    difficulty 1: passed 0 of 3, worst seed 1

    """
  expect sparks("survey fight --difficulties 0,1 --seeds 1..3 --frames 5 --speed 0", script)
    == CommandResult { exit_code: 1, stdout: expected }
}

test "a draw counts on frame 0, before an aim, and on any grid that's searched" with scenarios {
  // At speed 1.999, only a coarser grid gets past frame 6 of this.
  escape = `wait 5 launch ball(x: 121, y: 211, size: 11) wait 1`
  (boss, options, line) = each(
    (`(a = random(0, 1)) {}`, "--player 120,60", "seed 1: no route survives frame 0"),
    (`{ turn random(0, 1) }`, "--player 120,60", "any seed: no route survives frame 0"),
    (`(a = random(0, 1), b = aim) {}`, "", "seed 1: aims on frame 0"),
    (`(a = aim, b = random(0, 1)) {}`, "", "any seed: aims on frame 0"),
    (`{ turn random(0, 1) + aim }`, "", "seed 1: aims on frame 1"),
    (`{ turn aim + random(0, 1) }`, "", "any seed: aims on frame 1"),
    (`{ wait 8 turn random(0, 0.001) }`, "", "seed 1: room 20 or more"),
    (`{ wait 9 turn random(0, 0.001) }`, "", "any seed: room 20 or more"),
    ("\{ {escape} turn random(0, 1) }", "--speed 1.999", "seed 1: room 1, tightest on frame 6"),
    ("\{ {escape} turn random(0, 1) }", "--speed 1.5", "any seed: no route survives frame 6"),
  )
  script = "pattern main {boss} pattern ball \{}"
  result = sparks("survey fight -d 1 --seed 1 --frames 9 {options}".trim(), script)
  expect result.stdout.lines()[0] == "difficulty 1, {line}"
}

test "a variant counts as a draw in a survey, if it's reached and has a choice" with scenarios {
  (boss, line) = each(
    (`(a = variant(2)) {}`, "seed 1: room 20 or more"),
    (`{ launch ball } pattern ball { turn 0 * variant(2) }`, "seed 1: room 20 or more"),
    (`{ turn variant(2) + aim }`, "seed 1: aims on frame 1"),
    (`{ turn aim + variant(2) }`, "any seed: aims on frame 1"),
    (`{ wait 8 turn variant(2) }`, "seed 1: room 20 or more"),
    (`{ wait 9 turn variant(2) }`, "any seed: room 20 or more"),
    (`{ turn variant(1 + difficulty) }`, "seed 1: room 20 or more"),
    (`{ turn variant(1.999) }`, "any seed: room 20 or more"),
  )
  result = sparks("survey fight -d 1 --seed 1 --frames 9", "pattern main {boss}")
  expect result.stdout.lines()[0] == "difficulty 1, {line}"
}

// Warnings and mistakes

test "-d and --seed survey one fight, and its warning names it" with scenarios {
  rain = `pattern main { forever { launch drop(y: random(-90, -80), speed: 2) } } pattern drop {}`
  expected = """
    difficulty 0.75, seed 7: room 20 or more
    difficulty 0.75: passed 1 of 1, worst seed 7

    """
  expect sparks("survey fight -d 0.75 --seed 7 --need 20 --frames 5", rain) == CommandResult {
    stdout: expected,
    stderr: "sparks: fight:1:26: on frame 1: {lost} (difficulty 0.75, seed 7)\n",
  }
}

// Of the seeds from 1 on, 2 is the first whose first draw is in the bottom third.
test "a survey warns once, even of a launch on a frame that aims" with scenarios {
  script = `pattern main { if random(0, 3) < difficulty { launch main(x: -99) turn to aim } }`
  expect sparks("survey fight --difficulties 0,1,3 --frames 1", script).stderr
    == "sparks: fight:1:47: on frame 1: {lost} (difficulty 1, seed 2)\n"
}

test "a mistake stops a survey and names its fight, and the lines so far stay" with scenarios {
  script = `pattern main { if random(0, 3) < 1 { launch main(x: -99) turn 1 / 0 } }`
  expect sparks("survey fight --frames 1", script) == CommandResult {
    exit_code: 2,
    stdout: "difficulty 0, seed 1: room 20 or more\n",
    stderr: "sparks: fight:1:38: on frame 1: {lost} (difficulty 0, seed 2)\n"
      + "sparks: fight:1:58: on frame 1: division by zero (difficulty 0, seed 2)\n",
  }

  expect sparks("survey fight", `pattern main { wait for }`)
    == refused("fight:1:21: unknown name `for`")
}

test "a mistake that any seed would meet names the first seed" with scenarios {
  script = `pattern main { forever { wait scale(9, 4) } }`
  expected = """
    difficulty 1, any seed: room 20 or more
    difficulty 1: passed 2 of 2, worst seed 3

    """
  expect sparks("survey fight --difficulties 1,2,0 --seeds 3..4 --frames 5", script)
    == CommandResult {
      ..refused("fight:1:26: on frame 1: a number of frames is negative (difficulty 2, seed 3)"),
      stdout: expected,
    }
}

// Summaries

fn clear(pixels: Pixels, tightest: Frames?) -> Verdict { :clear(Room { pixels, tightest }) }

test "no route is worst, then aiming, then the least room, whatever the seeds and their order" {
  worst_first: List<Verdict> = [
    :trapped(0),
    :trapped(900),
    :aims(0),
    :aims(900),
    clear(0, 900),
    clear(1, 0),
    clear(19, 5),
    clear(20, none),
  ]

  at = each(0..worst_first.size - 1)
  worse = Entry { seed: each(-1, 1), verdict: worst_first[at] }
  better = Entry { seed: 0, verdict: worst_first[each(at + 1..worst_first.size)] }
  expect summarize([worse, better], 0).worst_seed == worse.seed
  expect summarize([better, worse], 0).worst_seed == worse.seed
}

test "a tie goes to the lowest seed, and the tightest frame doesn't break it" {
  verdicts: List<Verdict> = [:trapped(5), :aims(5), clear(20, none)]
  verdict = verdicts[each(0..3)]
  expect summarize([Entry { seed: -2, verdict }, Entry { seed: 1, verdict }], 0).worst_seed == -2

  entries = [
    Entry { seed: 1, verdict: clear(3, 5) },
    Entry { seed: 2, verdict: clear(3, each(4, 6)) },
  ]
  expect summarize(entries, 0).worst_seed == 1
}

test "a fight passes if it has at least the room that's needed" {
  verdicts: List<Verdict> = [:trapped(30), :aims(30), clear(0, 30), clear(4, 30), clear(20, none)]
  entries = List.filled_by(verdicts.size, seed => Entry { seed, verdict: verdicts[seed] })
  (need, passed) = each((0, 3), (1, 2), (4, 2), (5, 1), (20, 1))
  expect summarize(entries, need) == Summary { passed, total: 5, worst_seed: 0 }
}
