// Tests the format by itself, and then as the commands use it, for each kind of line.
import server/scenarios { CommandResult }
import ./helpers { Nearby, blast }
import ./main { refused, sparks }

// Waypoints

const short_route = """
  frame 0 at 120,210
  frame 1 at 120,210      # wait for 1 frame
  frame 4 at 121,209      # up-right for 3 frames
  frame 6 at 118,209      # left for 2 frames

  """

test "a route is written with its moves in words" {
  expect waypoint_lines(parse(short_route).route) == short_route
}

test "a route reads back as it was written" (start: Nearby, legs: List<(u8, Nearby)>) {
  var route = Route.starting_at(start.point())
  for (pause, to) in legs {
    route.add(Waypoint { frame: route.last_frame() + Int(pause) + 1, position: to.point() })
  }

  if route.waypoints.all(waypoint => waypoint.position.is_on_field()) {
    expect parse(waypoint_lines(route)).route == route
  } else {
    expect parse(waypoint_lines(route)) fails Mistake { message: "this is off the field", .. }
  }
}

test "a mistake in a route is reported with its line" {
  expect parse("# nothing\n") fails Mistake { line: 1, message: "the route is empty" }
  expect parse("\nframe 1 at 0,0") fails Mistake {
    line: 2,
    message: "a route has to start on frame 0",
  }

  expect parse("frame 0 at 0,0\nframe 0 at 1,1") fails Mistake {
    line: 2,
    message: "the frames have to increase",
  }

  line = each("frame -1 at 0,0", "frame 1 at 0", "frame 1 at 0,0 now", "frame 9999999999 at 0,0")
  expect parse("frame 0 at 0,0\n{line}") fails Mistake { line: 2, .. }
}

test "a mistake in the route is refused with its line" with scenarios {
  expect sparks("replay fight route", blast, "frame 0 at 0,0\nframe 1 at -1,0")
    == refused("route:2: this is off the field")
}

// Comments

table Gap | text: Str {
  tight   | ""
  space   | " "
  tab     | "\t"
  mixed   | " \t  "
}

// The spaces and tabs on each side of a comment's `#`.
data Margins { before: Gap, after: Gap }

fn Margins.comment(self, text: Str) -> Text { "{@before.text}#{@after.text}{text}" }

// Headings

const other = "# --difficulty 1 --seed 7 --speed 3 --size 5"

// Reads the heading of a route that begins with these lines.
fn heading_of(lines: Str) -> Setup? { parse("{lines}\r\nframe 0 at 0,0").heading }

test "a heading reads back as it was written" (heading: Setup) {
  expect heading_of(heading_line(heading)) == heading
}

test "a comment is a heading only if its text begins with two dashes and a letter" {
  expect heading_of(each("", "#{other}", "# -- seed 7")) is none
  expect heading_of(" {other}") == Setup { difficulty: 1000, seed: 7, speed: 3000, size: 5000 }
  expect heading_of(each("# --seed 7", "#--difficulty 1")) fails Mistake { line: 1, .. }
}

test "a heading without four valid values in dodge's form is a mistake, with its line" {
  (right, wrong) = each(
    (" 1 --seed 7 --speed 3 --size 5", ""),
    (" --size 5", ""),
    ("--size 5", "--size 5 --grid 6"),
    ("--speed 3 --size 5", "--size 5 --speed 3"),
    ("--difficulty 1", "--difficulty=1"),
    ("--difficulty 1", "--difficulty 0.0001"),
    ("--seed 7", "--seed 7.5"),
    ("--seed 7", "--seed 9223372036854775808"),
    ("--speed 3", "--speed -3"),
    ("--size 5", "--size -5"),
  )
  expect heading_of("# A note\n{other.replace(right, wrong)}") fails Mistake { line: 2, .. }
}

test "a heading after another, or after a waypoint, is a mistake" {
  later = each(other, "# --difficulty broken")
  expect heading_of("# A note\n\n{heading_line(setup.usual)}\n{later}") fails Mistake {
    line: 4,
    ..,
  }

  expect parse("frame 0 at 0,0\n{later}") fails Mistake { line: 2, .. }
}

test "of a bad waypoint and a bad heading, the first is reported" {
  expect heading_of("fram 0 at 0,0\n{other}") fails Mistake { line: 1, .. }
  expect heading_of("# --seed 7\nfram 0 at 0,0") fails Mistake { line: 1, .. }
}

test "a route's heading has exactly the options that it was searched with" with scenarios {
  options = "--difficulty -0.125 --seed -9 --speed 2.375 --size 0.625"
  expect sparks("dodge fight --frames 20 {options}", blast).stdout.lines()[1] == "# {options}"
}

const drift = `pattern main { launch p(x: scale(100, 131), y: 210 + random(0, 0.5)) } pattern p {}`

test "replay takes its options from the route's heading, unless they're given" with scenarios {
  route = """
    # This route survives 4 frames. Replay it with these options:
    # --difficulty 1 --seed 7 --speed 3 --size 5
    frame 0 at 120,210
    frame 4 at 132,210
    """
  expected = """
    frame 3: 2 alive (main 1, p 1)
    failed on frame 3: the player at 129,210 was hit by p at 131,210.35

    """
  expect sparks("replay fight route --size 1 --show counts", drift, route)
    == CommandResult { exit_code: 1, stdout: expected }
}

test "a heading acts as options would, and each option that's given wins" with scenarios {
  set_time_limit(120s)

  // Each of the four changes what's printed.
  waypoints = "frame 0 at 120,210\nframe 1 at 120,210\nframe 2 at 122.5,210"
  script = `pattern main { launch p(x: scale(113, 115), y: 210 + random(0, 1)) } pattern p {}`
  var heading = "#", given = "", effective = ""
  for (name, usual, unusual) in [
    ("difficulty", "0.5", "-0.125"),
    ("seed", "1", "-9223372036854775808"),
    ("speed", "2", "2.5"),
    ("size", "1", "6.001"),
  ] {
    (written, option) = each((usual, ""), (unusual, ""), (usual, unusual), (unusual, usual))
    heading.add(" --{name} {written}")
    if option != "" { given.add(" --{name} {option}") }
    effective.add(" --{name} {if option == "" { written } else { option }}")
  }

  expect sparks("replay fight route --show positions{given}", script, "{heading}\n{waypoints}")
    == sparks("replay fight route --show positions{effective}", script, waypoints)
}

test "whatever dodge's options, its route survives a replay with none" with scenarios {
  options = "-d {each(0, 1)} --seed {each(-3, 7)} --speed {each("1.5", "4")} --size {each(0, 2)}"
  script = `
    pattern main {
      let gap = random(90, 150)
      repeat 61 as i { if abs(4 * i - gap) > 9 { launch p(x: 4 * i, y: 150, speed: scale(1, 2)) } }
    }
    pattern p {}
    `
  found = sparks("dodge fight --frames 100 {options}", script)
  expect found.exit_code == 0
  expect sparks("replay fight route", script, found.stdout).stdout
    .ends_with("survived to frame 100\n")
}

test "a mistake in a heading is refused, even if every option is given" with scenarios {
  options = each("", "-d 1 --seed 7 --speed 3 --size 5")
  expect sparks("replay fight route {options}", drift, "\n# --difficulty 1\nframe 0 at 0,0")
    == refused(
      "route:2: expected a heading such as `# --difficulty 0.5 --seed 1 --speed 2 --size 1`"
    )
}

// A player who stays at the usual start is hit on frame 1 if the seed is even.
const even_ambush = `pattern main { if variant(2) == 0 { launch b(y: 210) } } pattern b {}`

test "a heading in the wrong order is refused" with scenarios {
  route = """
    # --seed 2 --difficulty 1 --speed 2 --size 1
    frame 0 at 120,210
    frame 10 at 120,210
    """
  expect sparks("replay fight route --show counts", even_ambush, route) == refused(
    "route:1: expected a heading such as `# --difficulty 0.5 --seed 1 --speed 2 --size 1`"
  )
}

test "an indented heading is read, and other dashes are only comments" with scenarios {
  route = """
    # -- phase one --
    #----------
      #--difficulty 1 --seed 2 --speed 2 --size 1
    frame 0 at 120,210
    frame 10 at 120,210
    """
  expected = """
    frame 1: 2 alive (main 1, b 1)
    failed on frame 1: the player at 120,210 was hit by b at 120,210

    """
  expect sparks("replay fight route --show counts", even_ambush, route)
    == CommandResult { exit_code: 1, stdout: expected }
}

test "a heading after a waypoint or another heading is refused" with scenarios {
  heading = "# --difficulty 1 --seed 2 --speed 2 --size 1"
  first = each("frame 0 at 120,210", heading)
  expect sparks("replay fight route", even_ambush, "{first}\n{heading}\nframe 10 at 120,210")
    == refused("route:2: a heading has to come before every waypoint and any other heading")
}

// Comments that look a little like a heading, and aren't one.
table Note | text: Str {
  empty    | ""
  title    | "-- phase one --"
  rule     | "----------"
  dashes   | "--"
  digit    | "--2 more to go"
  one_dash | "-d 1"
  quoted   | "# --seed 2"
  prose    | "try --seed 2"
}

// Headings that don't have just the four options, in order.
table BadHeading | text: Str {
  reordered      | "--seed 2 --difficulty 1 --speed 2 --size 1"
  partial        | "--seed 2"
  extended       | "--difficulty 1 --seed 2 --speed 2 --size 1 --grid 6"
  annotated      | "--difficulty 1 --seed 2 --speed 2 --size 1 # hard"
  capital        | "--Difficulty 1 --seed 2 --speed 2 --size 1"
  accented       | "--échelle 2"
}

// A waypoint may end in a comment that would be a heading on a line of its own.
type RouteLine =
  | waypoint(has_comment: Bool)
  | blank(Gap)
  | note(Margins, Note)
  | heading(Margins, seed: u8)
  | bad_heading(Margins, BadHeading)

test "every heading in a route is either played or refused, with its line" (drawn: List<RouteLine>)
    with scenarios {
  var route = "", bare = "", seed: Int? = none, first_mistake: Int? = none
  for index, line in drawn + [:waypoint(false), :waypoint(false)] {
    is_at_top = bare.is_empty() and seed is none
    if line is :bad_heading(_, _) or line is :heading(_, _) and not is_at_top {
      first_mistake = first_mistake else index + 1
    }

    route.add(match line {
      :waypoint(has_comment) => {
        waypoint = "frame {bare.lines().size} at 120,210"
        bare.add("{waypoint}\n")
        if has_comment { "{waypoint} # --seed 2" } else { waypoint }
      }
      :blank(gap) => gap.text
      :note(margins, note) => margins.comment(note.text)
      :heading(margins, written) => {
        seed = Int(written) + 2
        margins.comment("--difficulty 0.5 --seed {Int(written) + 2} --speed 2 --size 1")
      }
      :bad_heading(margins, bad) => margins.comment(bad.text)
    })

    route.add("\n")
  }

  // What's printed shows the seed.
  script = `pattern main { turn to variant(360) }`
  result = sparks("replay fight route --show positions", script, route)
  if first_mistake is some(line) {
    expect result.exit_code == 2 and result.stdout == ""
    expect result.stderr.starts_with("sparks: route:{line}: ") and result.stderr.contains("heading")
  } else {
    expect result
      == sparks("replay fight route --show positions --seed {seed else 1}", script, bare)
  }
}

// Promises

test "only a comment line that begins with those words says how long a route is" {
  line = each(
    "# Note: This route survives 9 frames",
    "## This route survives 9 frames",
    "# This route survives 9 waves",
    "# This route survives all frames",
    "# This route survives , frames",
    "# This route survives 9",
  )
  expect parse("{line}\nframe 0 at 0,0 # This route survives 9 frames").route.last_frame() == 0
}

test "a route falls short of a count that's too large for any number" {
  digits = each("1000000001", "9223372036854775808", "9".repeat(50))
  expect parse(
    "# This route survives {digits} frames\nframe 0 at 0,0\nframe 1000000000 at 0,0"
  ) fails Mistake { line: 1, .. }
}

test "a broken promise is only reported if the file has no other mistake" {
  promise = "# This route survives 9 frames"
  expect parse(promise) fails Mistake { line: 1, message: "the route is empty" }
  expect parse("{promise}\nframe 0 at 0,0\n{each("fram 1", other)}") fails Mistake { line: 3, .. }
}

test "a route that ends sooner than it says is refused" with scenarios {
  route = """
    # This route survives 11 frames. Replay it with these options:
    # --difficulty 0.5 --seed 1 --speed 2 --size 1
    frame 0 at 120,210
    frame 10 at 120,210
    """
  expect sparks("replay fight route --show counts", `pattern main {}`, route)
    == refused("route:1: this says that the route lasts until frame 11, but it ends on frame 10")
}

test "a route's count of frames may have commas" with scenarios {
  route = """
    # This route survives 1,200 frames. Replay it with these options:
    # --difficulty 0.5 --seed 1 --speed 2 --size 1
    frame 0 at 120,210
    frame 1199 at 120,210
    """
  expect sparks("replay fight route --show counts", `pattern main {}`, route) == refused(
    "route:1: this says that the route lasts until frame 1200, but it ends on frame 1199"
  )
}

// From 1,000 frames on, dodge writes its count with commas.
test "a route of dodge's passes whole, and is refused if it's cut at any line" with scenarios {
  set_time_limit(120s)
  frames = each(0, 1, 2, 20, 999, 1000, 1234)
  script = `
    pattern main { forever { wait 9 launch ball(x: 120 + 60 * variant(2), y: 210) wait 500 } }
    pattern ball { wait 9 vanish }
    `
  options = "--frames {frames} --seed 2 --speed 30 --grid 60{each("", " --roomiest")}"
  lines = sparks("dodge fight {options}", script).stdout.lines()
  for kept in 1..lines.size {
    result = sparks("replay fight route", script, lines[..kept].join("\n"))
    expect result.exit_code == 2 and result.stdout == ""
    expect result.stderr.starts_with("sparks: route:1: ")
  }

  expect sparks("replay fight route --show counts", script, lines.join("\n")).stdout
    .ends_with("survived to frame {frames}\n")
}

// A comment that says how many frames a route survives.
data PromiseLine { margins: Margins, frames: u16, has_commas: Bool, has_more_text: Bool }

fn PromiseLine.line(self) -> Text {
  count = if @has_commas { Int(@frames).with_noun("frame") } else { "{@frames} frames" }
  @margins.comment("This route survives {count}{if @has_more_text { ". Try it!" } else { "" }}\n")
}

test "a route is played exactly if it lasts as long as each comment at its top says" (
  above: List<PromiseLine>,
  below: List<PromiseLine>,
  slack: i8,
) with scenarios {
  // The route ends near the furthest frame that's named. The player is hit at once, to save time.
  last = max((above.map(each => Int(each.frames)).max() else 0) + Int(slack).sign(), 0)
  (start, end) = ("frame 0 at 120,60\n", if last > 0 { "frame {last} at 120,60" } else { "" })
  route = above.map(each => each.line()).join("") + start + below.map(each => each.line()).join("")
  result = sparks("replay fight route", `pattern main {}`, route + end)
  if above.find_where(each => each.frames > last) is some(index) {
    said = "this says that the route lasts until frame {above[index].frames}"
    expect result == refused("route:{index + 1}: {said}, but it ends on frame {last}")
  } else {
    expect result == sparks("replay fight route", `pattern main {}`, start + end)
  }
}
