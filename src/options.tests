import server/scenarios
import ./helpers { blast }
import ./main { sparks }

test "run refuses an option that's out of range" with scenarios {
  option = each("--frames -1", "--every 0", "--player 241,0", "--player 1", "--difficulty hard")
  result = sparks("run fight {option}", blast)
  expect result.exit_code == 2 and result.stdout == "" and result.stderr.contains(option.cut(' ').0)
}

test "dodge refuses an option that's out of range" with scenarios {
  option = each("--grid 0", "--grid 241", "--speed -1", "--size -1", "--player 0,-1")
  result = sparks("dodge fight {option}", blast)
  expect result.exit_code == 2 and result.stdout == "" and result.stderr.contains(option.cut(' ').0)
}

test "survey refuses a bad value, and names its option" with scenarios {
  option = each(
    "--seeds 2..1",
    "--seeds 0..1000",
    "--seeds -9223372036854775808..9223372036854775807",
    "--seeds 9223372036854775807..-9223372036854775808",
    "--seeds 3",
    "--seeds 1..",
    "--seeds 1...3",
    "--seeds 1..2..3",
    "--seeds 1..2.5",
    "--difficulties 0,",
    "--difficulties 0,,1",
    "--difficulties 0.0001",
    "--difficulties hard",
    "--need -1",
    "--need 21",
    "--need 1.5",
    "--grid 0",
    "--player 0,-1",
  )
  result = sparks("survey fight {option}", blast)
  expect result.exit_code == 2 and result.stdout == "" and result.stderr.contains(option.cut(' ').0)
}

test "survey refuses an option with its plural, and names both" with scenarios {
  (command, names) = each(
    ("survey fight --seed 1 --seeds 1..3", "--seed or --seeds"),
    ("--seed 1 survey fight --seeds 1..10", "--seed or --seeds"),
    ("survey fight --difficulties 0,0.5,1 -d 0.5", "--difficulty or --difficulties"),
  )
  result = sparks(command, `pattern main {}`)
  expect result.exit_code == 2 and result.stdout == "" and result.stderr.contains(names)
}

test "a survey refuses two difficulties, and doesn't skip the first" with scenarios {
  script = `pattern main { if difficulty == 0 { launch b(y: 210) } } pattern b {}`
  command = each(
    "survey fight -d 0 --difficulty 1",
    "survey fight --difficulty 0 -d 1",
    "survey fight -d 0 -d 1",
    "survey fight -d0 --difficulty=1",
    "-d 0 survey fight -d 1",
    "-d 0 -d 1 survey fight",
  )
  result = sparks("{command} --frames 5", script)
  expect result.exit_code == 2 and result.stdout == ""
  expect result.stderr.contains("--difficulty was given twice")
}

test "every command refuses each option that's given a value twice, even the same one"
    with scenarios {
  common: List<Text> = ["--difficulty 1", "--seed 1"]
  searched: List<Text> = ["--frames 1", "--player 0,0", "--speed 1", "--size 1", "--grid 60"]
  (command, options) = each(
    ("run fight", common + ["--frames 1", "--every 1", "--show counts", "--player 0,0"]),
    ("dodge fight", common + searched),
    ("replay fight route", common + ["--speed 1", "--size 1", "--every 1", "--show counts"]),
    ("survey fight", common + searched + ["--difficulties 0,1", "--seeds 1..2", "--need 1"]),
  )
  option = each(options)
  result = sparks("{command} {option} {option}", `pattern main {}`, "frame 0 at 0,0")
  expect result.exit_code == 2 and result.stdout == ""
  expect result.stderr.contains("{option.cut(' ').0} was given twice")
}

test "a flag has no value to lose, so it may be repeated" with scenarios {
  once = sparks("dodge fight --frames 1 --roomiest", blast)
  expect once.exit_code == 0
    and sparks("dodge fight --frames 1 --roomiest --roomiest", blast) == once
}
