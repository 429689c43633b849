import ./helpers { Nearby }

const written = """
  frame 0 at 120,210
  frame 1 at 120,210      # wait for 1 frame
  frame 4 at 121,209      # up-right for 3 frames
  frame 6 at 118,209      # left for 2 frames

  """

test "a route is written with its moves in words" {
  expect waypoint_lines(parse(written).route) == written
}

test "a route reads back as it was written" (start: Nearby, legs: List<(u8, Nearby)>) {
  var route = Route.starting_at(start.point())
  for (pause, to) in legs {
    route.add(Waypoint { frame: route.last_frame() + Int(pause) + 1, position: to.point() })
  }

  if route.waypoints.all(waypoint => waypoint.position.is_on_field()) {
    expect parse(waypoint_lines(route)).route == route
  } else {
    expect parse(waypoint_lines(route)) fails Mistake { message: "this is off the field", .. }
  }
}

test "a mistake in a route is reported with its line" {
  expect parse("# nothing\n") fails Mistake { line: 1, message: "the route is empty" }
  expect parse("\nframe 1 at 0,0") fails Mistake {
    line: 2,
    message: "a route has to start on frame 0",
  }

  expect parse("frame 0 at 0,0\nframe 0 at 1,1") fails Mistake {
    line: 2,
    message: "the frames have to increase",
  }

  line = each("frame -1 at 0,0", "frame 1 at 0", "frame 1 at 0,0 now", "frame 9999999999 at 0,0")
  expect parse("frame 0 at 0,0\n{line}") fails Mistake { line: 2, .. }
}

test "a route falls short of a count that's too large for any number" {
  digits = each("1000000001", "9223372036854775808", "9".repeat(50))
  expect parse(
    "# This route survives {digits} frames\nframe 0 at 0,0\nframe 1000000000 at 0,0"
  ) fails Mistake { line: 1, .. }
}

test "only a comment line that begins with those words says how long a route is" {
  line = each(
    "# Note: This route survives 9 frames",
    "## This route survives 9 frames",
    "# This route survives 9 waves",
    "# This route survives all frames",
    "# This route survives , frames",
    "# This route survives 9",
  )
  expect parse("{line}\nframe 0 at 0,0 # This route survives 9 frames").route.last_frame() == 0
}

const other = "# --difficulty 1 --seed 7 --speed 3 --size 5"

// Reads the heading of a route that begins with these lines.
fn heading_of(lines: Str) -> Setup? { parse("{lines}\r\nframe 0 at 0,0").heading }

test "a heading reads back as it was written" (heading: Setup) {
  expect heading_of(heading_line(heading)) == heading
}

test "a heading after another, or after a waypoint, is a mistake" {
  later = each(other, "# --difficulty broken")
  expect heading_of("# A note\n\n{heading_line(setup.usual)}\n{later}") fails Mistake {
    line: 4,
    ..,
  }

  expect parse("frame 0 at 0,0\n{later}") fails Mistake { line: 2, .. }
}

test "a comment is a heading only if its text begins with two dashes and a letter" {
  expect heading_of(each("", "#{other}", "# -- seed 7")) is none
  expect heading_of(" {other}") == Setup { difficulty: 1000, seed: 7, speed: 3000, size: 5000 }
  expect heading_of(each("# --seed 7", "#--difficulty 1")) fails Mistake { line: 1, .. }
}

test "a heading without four valid values in dodge's form is a mistake, with its line" {
  (right, wrong) = each(
    (" 1 --seed 7 --speed 3 --size 5", ""),
    (" --size 5", ""),
    ("--size 5", "--size 5 --grid 6"),
    ("--speed 3 --size 5", "--size 5 --speed 3"),
    ("--difficulty 1", "--difficulty=1"),
    ("--difficulty 1", "--difficulty 0.0001"),
    ("--seed 7", "--seed 7.5"),
    ("--seed 7", "--seed 9223372036854775808"),
    ("--speed 3", "--speed -3"),
    ("--size 5", "--size -5"),
  )
  expect heading_of("# A note\n{other.replace(right, wrong)}") fails Mistake { line: 2, .. }
}

test "of a bad waypoint and a bad heading, the first is reported" {
  expect heading_of("fram 0 at 0,0\n{other}") fails Mistake { line: 1, .. }
  expect heading_of("# --seed 7\nfram 0 at 0,0") fails Mistake { line: 1, .. }
}

test "a broken promise is only reported if the file has no other mistake" {
  promise = "# This route survives 9 frames"
  expect parse(promise) fails Mistake { line: 1, message: "the route is empty" }
  expect parse("{promise}\nframe 0 at 0,0\n{each("fram 1", other)}") fails Mistake { line: 3, .. }
}
