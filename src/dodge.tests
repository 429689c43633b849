import random
import server/scenarios { CommandResult }
import ./geometry { Point }
import ./helpers { ambush, barrage, barrage_frames, blast, usual_goal }
import ./main { refused, sparks }
import ./replay { Player }

// Plain dodge

test "dodge prints a route that replay accepts" with scenarios {
  route = """
    # This route survives 20 frames. Replay it with these options:
    # --difficulty 0.5 --seed 1 --speed 2 --size 1
    frame 0 at 120,210
    frame 6 at 120,198      # up for 6 frames
    frame 20 at 120,198     # wait for 14 frames

    """
  expect sparks("dodge fight --frames 20", blast) == CommandResult { stdout: route }
  expect sparks("replay fight route", blast, route).stdout.ends_with("survived to frame 20\n")
}

test "dodge says when there's no route" with scenarios {
  (option, grid) = each(("--speed 1.5", 6), ("--size 4", 6), ("--player 121,211 --grid 4", 4))
  expect sparks("dodge fight {option}", blast) == CommandResult {
    exit_code: 1,
    stdout: "no route on a grid of {grid} pixels survives frame 6\n",
  }
}

test "dodge finds no way through a solid wall, however fast it falls" with scenarios {
  wall = `pattern main { repeat 61 as i { launch p(x: 4 * i, y: 0, speed: 5) } } pattern p {}`
  expect sparks("dodge fight --frames 60", wall)
    == CommandResult { exit_code: 1, stdout: "no route on a grid of 6 pixels survives frame 49\n" }
}

// The player has to run at full speed for six frames, which each of these grids has the points for.
test "dodge finds the usual grid's route on a finer grid too" with scenarios {
  result = sparks("dodge fight --frames 20 --grid {each(1, 2, 3)}", blast)
  expect result.exit_code == 0
  expect sparks("replay fight route", blast, result.stdout).stdout
    .ends_with("survived to frame 20\n")
}

// Returns the last frame that `dodge` keeps the player alive on.
fn last_survived(fight: Fight, goal: Goal) -> Int {
  match dodge(fight, goal, _ => {}) {
    :found(_) => goal.frames
    :trapped(frame) => frame - 1
  }
}

// This uses no model, so it doesn't share the search's idea of a move.
test "a grid keeps the player alive as long as any coarser grid whose points it has" {
  set_time_limit(120s)
  var escapes = 0
  for seed in 0..500 {
    var rng = random.new(seed)
    fine = Goal {
      ..usual_goal,
      player: Player { speed: rng.between(500, 9000), size: 1000 },
      frames: rng.between(15, 30),
      spacing: rng.between(1, 8),
    }

    coarse = Goal { ..fine, spacing: fine.spacing * rng.between(2, 8) }
    fight = ambush(edit rng, fine.start)
    expected = last_survived(fight, coarse)
    expect last_survived(fight, fine) >= expected
    if expected == fine.frames { escapes += 1 }
  }

  expect 50 < escapes < 450  // Both endings have to be common.
}

test "dodge refuses a pattern that aims" with scenarios {
  script = `pattern main { if difficulty > 0.5 { turn to aim } }`
  expect sparks("dodge fight --frames 5", script).exit_code == 0
  expect sparks("dodge fight --difficulty 1", script) == refused(
    "fight:1:38: on frame 1: this aims at the player, and a route can't be searched for a pattern that aims"
  )
}

test "dodge refuses an aim that has no effect, on the last frame that it searches" with scenarios {
  expect sparks("dodge fight --frames 4", "pattern main \{\n  wait 3\n  turn 0 * aim\n}\n")
    == refused(
      "fight:3:3: on frame 4: this aims at the player, and a route can't be searched for a pattern that aims"
    )
}

// The roomiest route

test "dodge --roomiest shows the route with the most room, under the player's own size"
    with scenarios {
  post = `pattern main { launch p(x: 126, y: 210) } pattern p {}`
  route = """
    # This route survives 1 frame. Replay it with these options:
    # --difficulty 0.5 --seed 1 --speed 6 --size 1.5
    # room 8, tightest on frame 1
    frame 0 at 120,210
    frame 1 at 114,210      # left for 1 frame

    """
  expect sparks("dodge fight --roomiest --frames 1 --speed 6 --size 1.5", post)
    == CommandResult { stdout: route }
  expect sparks("replay fight route{each("", " --size 9.5")}", post, route).exit_code == 0
}

// The player can't move, and touches the boss if they're 25 pixels larger than at size 0.
test "room is whole pixels from 0 to 20, and touching leaves none" with scenarios {
  (size, room) = each(
    ("4.999", "room 20 or more"),
    ("5", "room 19, tightest on frame 0"),
    ("23.999", "room 1, tightest on frame 0"),
    ("24", "room 0, tightest on frame 0"),
  )
  command = "dodge fight --roomiest --frames 3 --player 120,87 --speed 0 --size {size}"
  expect sparks(command, `pattern main {}`).stdout.lines()[2] == "# {room}"
}

test "with no route to show, --roomiest answers as plain dodge does" with scenarios {
  (script, options) = each(
    (blast, "--size 4"),
    (blast, "--size 1000000000"),
    (`pattern main { wait 3 launch main(x: -99) turn to aim }`, "--size 1"),
    (`pattern main { launch main(x: -99) wait 3 turn 1 / 0 }`, "--size 1"),
  )
  plain = sparks("dodge fight {options}", script)
  expect plain.exit_code != 0 and sparks("dodge fight --roomiest {options}", script) == plain
}

fn larger_by(pixels: Int, goal: Goal) -> Goal {
  Goal { ..goal, player: Player { ..goal.player, size: goal.player.size + 1000 * pixels } }
}

// This asks `dodge` about every size, so it doesn't suppose that a smaller player does better.
test "the room is the most pixels that dodge has a route for, and that route is shown" {
  set_time_limit(120s)
  var rooms = Set<Int>()
  for seed in 0..300 {
    var rng = random.new(seed)
    fight = barrage(edit rng)
    goal = Goal {
      player: Player { speed: rng.between(2000, 20_000), size: rng.between(0, 8000) },
      start: Point { x: rng.between(0, 240_000), y: rng.between(0, 240_000) },
      frames: barrage_frames,
      spacing: rng.between(25, 80),
    }

    answers = List.filled_by(21, pixels => dodge(fight, larger_by(pixels, goal), _ => {}))
    found = roomiest(fight, goal, _ => {})
    if answers[0] is :trapped(frame) {
      expect found == :trapped(frame)
      continue
    }

    pixels = answers.find_last_where(answer => answer is :found(_)) else panic("0 has a route")
    tightest = if answers.get(pixels + 1) is some(:trapped(frame)) { some(frame) } else { none }
    :found((text, spare)) = found else panic("dodge has a route")
    expect spare == Room { pixels, tightest }
    expect answers[0] is :found(own) and text.lines()[..2] == own.lines()[..2]
    expect answers[pixels] is :found(widest) and text.lines()[3..] == widest.lines()[2..]
    rooms.add(pixels)
  }

  expect rooms.size == 21
}
