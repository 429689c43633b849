import ./helpers { Nearby }

const written = """
  frame 0 at 120,210
  frame 1 at 120,210      # wait for 1 frame
  frame 4 at 121,209      # up-right for 3 frames
  frame 6 at 118,209      # left for 2 frames

  """

test "the player moves evenly between waypoints" {
  route = parse(written)
  expect List.filled_by(7, frame => "{route.position_on(frame)}").join(" ")
    == "120,210 120,210 120.333,209.667 120.666,209.334 121,209 119.5,209 118,209"
}

test "a route is written with its moves in words" { expect parse(written).text() == written }

test "a route reads back as it was written" (start: Nearby, legs: List<(u8, Nearby)>) {
  var route = Route.starting_at(start.point())
  for (pause, to) in legs {
    route.add(Waypoint { frame: route.last_frame() + Int(pause) + 1, position: to.point() })
  }

  if route.waypoints.all(waypoint => waypoint.position.is_on_field()) {
    expect parse(route.text()) == route
  } else {
    expect parse(route.text()) fails Mistake { message: "this is off the field", .. }
  }
}

test "a mistake in a route is reported with its line" {
  expect parse("# nothing\n") fails Mistake { line: 1, message: "the route is empty" }
  expect parse("\nframe 1 at 0,0") fails Mistake {
    line: 2,
    message: "a route has to start on frame 0",
  }

  expect parse("frame 0 at 0,0\nframe 0 at 1,1") fails Mistake {
    line: 2,
    message: "the frames have to increase",
  }

  line = each("frame -1 at 0,0", "frame 1 at 0", "frame 1 at 0,0 now", "frame 9999999999 at 0,0")
  expect parse("frame 0 at 0,0\n{line}") fails Mistake { line: 2, .. }
}

test "a route falls short of a count that's too large for any number" {
  digits = each("1000000001", "9223372036854775808", "9".repeat(50))
  expect parse(
    "# This route survives {digits} frames\nframe 0 at 0,0\nframe 1000000000 at 0,0"
  ) fails Mistake { line: 1, .. }
}

test "only a comment line that begins with those words says how long a route is" {
  line = each(
    "# Note: This route survives 9 frames",
    "## This route survives 9 frames",
    "# This route survives 9 waves",
    "# This route survives all frames",
    "# This route survives , frames",
    "# This route survives 9",
  )
  expect parse("{line}\nframe 0 at 0,0 # This route survives 9 frames").last_frame() == 0
}
