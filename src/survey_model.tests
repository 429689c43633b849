// Compares `survey` with a model that runs plain `dodge` for each fight and each size.
import random
import server/scenarios { CommandResult }
import ./main { sparks }

// Each `?` stands for a value from 0 to 1 that the seed decides. Most statements depend on the
// difficulty, on the seed, or on neither.
fn any_survey_script(edit rng: random.Rng) -> Text {
  var body = ""
  for _ in 0..rng.between(1, 6) {
    (value, chance) =
      (["0.5", "difficulty", "?"][rng.below(3)], ["1", "difficulty", "?"][rng.below(3)])
    body.add(match rng.below(12) {
      0 => "if {chance} > 0.5 \{ turn aim + {value} }"
      1 => "if {chance} > 0.8 and {value} > 0.8 \{ turn 1 / 0 }"
      2 => "if {chance} > 0.5 \{ launch p(x: -99) }"
      3..=5 => "wait 3 * {value}"
      else => "launch p(x: {rng.between(90, 130)} + 20 * {value}, y: 190, speed: {rng.below(15)})"
    })

    body.add("\n")
  }

  "pattern main \{\n{body}} pattern p \{}"
}

// What a survey should say of one fight, and how bad that is. It's none for a mistake.
fn model_line(script: Str, options: Str) -> (Text, (Int, Int))? {
  for size in 0..=20 {
    answer = sparks("dodge fight {options} --size {size}", script)
    if answer.exit_code == 0 { continue }

    said = answer.stdout + (answer.stderr.lines().last() else "")
    frame = try (try said.cut_text("frame ").1).cut(':').0.lines()[0].to_int()
    if said.contains("this aims") { return ("aims on frame {frame}", (1, frame)) }
    if answer.exit_code == 2 { return none }
    if size == 0 { return ("no route survives frame {frame}", (0, frame)) }
    return ("room {size - 1}, tightest on frame {frame}", (2, size - 1))
  }

  ("room 20 or more", (2, 20))
}

// Works out a survey of seeds -1 to 1, with a need of 5, from separate runs of plain `dodge`.
fn model_survey(template: Str, seeded: Str, difficulties: [Str], search: Str) -> CommandResult {
  script = template.replace("?", seeded)
  var result = CommandResult {}
  for difficulty in difficulties {
    // If using the seed were a mistake, `dodge` would report it exactly if it got that far.
    drawn =
      sparks("dodge fight {search} -d {difficulty} --size 0", template.replace("?", "random(1, 0)"))
    draws = drawn.stderr.contains("random's first number")
    var ranks = List<((Int, Int), Int)>(), lines = Set<Text>()
    for seed in -1..=1 {
      options = "{search} -d {difficulty} --seed {seed}"
      for message in sparks("dodge fight {options} --size 0", script).stderr.lines() {
        is_repeat = message.contains("warning") and result.stderr.contains("warning")
        if is_repeat or message.contains("this aims") { continue }
        result.stderr.add("{message} (difficulty {difficulty}, seed {seed})\n")
      }

      (line, rank) = model_line(script, options)
        else return CommandResult { ..result, exit_code: 2 }
      ranks.push((rank, seed))

      // If the seeds that share a line disagree, it's printed twice, and the comparison fails.
      text = "difficulty {difficulty}, {if draws { "seed {seed}" } else { "any seed" }}: {line}\n"
      if not lines.has(text) { result.stdout.add(text) }
      lines.add(text)
    }

    passed = ranks.count(each => each.0 >= (2, 5))
    worst = ranks.sorted()[0].1
    result.stdout.add("difficulty {difficulty}: passed {passed} of 3, worst seed {worst}\n")
    if passed < 3 { result.exit_code = 1 }
  }

  result
}

test "all that a survey prints follows from plain dodge on each fight alone" with scenarios {
  set_time_limit(120s)
  seeded = each("random(0, 1)", "(variant(3) / 2)")
  var printed = List<Text>()
  for seed in 0..100 {
    var rng = random.new(seed)
    template = any_survey_script(edit rng)
    search = "--frames {rng.between(2, 7)} --speed {rng.below(3) * 6} --grid 60"
    result = sparks(
      "survey fight {search} --size 0 --difficulties 1,0 --seeds -1..1 --need 5",
      template.replace("?", seeded),
    )
    expect result == model_survey(template, seeded, ["1", "0"], search)
    printed.push(result.stdout + result.stderr)
  }

  for verdict in ["no route", "aims", "room 20", "room 1"] {
    for seeds in ["any seed", "seed 0"] {
      expect printed.any(text => text.contains("{seeds}: {verdict}"))
    }
  }

  for message in ["warning", "division"] { expect printed.any(text => text.contains(message)) }
}
