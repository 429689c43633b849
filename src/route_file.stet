// The format of a route's file, which `dodge` writes and `replay` reads. Nothing else knows it.
//
//     # This route survives 20 frames. Replay it with these options:
//     # --difficulty 0.5 --seed 1 --speed 2 --size 1
//     # room 4, tightest on frame 6
//     frame 0 at 120,210
//     frame 6 at 120,198      # up for 6 frames
//     frame 20 at 120,198     # wait for 14 frames
//
// The first line is a promise, the second is the heading, and the last three are waypoints. Only
// waypoints are required, and every other comment is just for people.
import unicode
import ./geometry { Point }
import ./number { Frames, NonNegative }
import ./room { Room }
import ./route { Route, Waypoint }
import ./setup { Setup }

// `heading` has the options that the route was found with, if its file gives them.
pub data RouteFile { heading: Setup?, route: Route }

pub data Mistake { line: Int, message: Text }

pub fn write(route: Route, heading: Setup, spare: Room?) -> Text {
  var text = "{promise_line(route.last_frame())}\n{heading_line(heading)}\n"
  if spare is some(measured) { text.add("# {measured}\n") }

  text + waypoint_lines(route)
}

pub fn parse(text: Str) -> RouteFile {
  spec lines = text.lines()

  // No heading is ignored.
  claim if succeeds {
    every line in lines {
      if heading_in(line) is some(comment) {
        result.heading is not none and result.heading == parse_heading(comment)
      }
    }
  }

  // The route lasts as long as each comment above its first waypoint says.
  claim if succeeds {
    every at, line in lines {
      if has_no_waypoint(lines[..at]) and promise_in(line) is some(promise) {
        promise.digits.parse_digits(10) is some(frames) and result.route.last_frame() >= frames
      }
    }
  }

  // The heading and the promises belong at the top, above the first waypoint.
  all = text.lines()
  top = all[..all.find_where(has_waypoint) else all.size]
  heading = read_heading(top)
  route = read_waypoints(all, top.size)
  check_promises(top, route)
  RouteFile { heading, route }
}

spec fn has_no_waypoint(lines: [Str]) -> Bool {
  every line in lines { without_comment(line).is_blank() }
}

fn mistake(line_index: Int, message: Str) -> Mistake { Mistake { line: line_index + 1, message } }

// Comments

fn without_comment(line: Str) -> Str { line.cut('#').0 }

// Returns the text of a line that's only a comment. This and its two callers are inline, since each
// comment at the top of a file goes through both.
inline fn only_comment(line: Str) -> Str? {
  (before, comment) = line.cut('#')
  if before.is_blank() { comment?.trim_start() } else { none }
}

// Promises

const promise_words = "This route survives "

// How many frames a comment says that its route survives. That may be too many for an Int.
data Promise { digits: Text }

fn Promise.is_kept_by(self, route: Route) -> Bool {
  @digits.parse_digits(10) is some(frames) and frames <= route.last_frame()
}

fn promise_line(frames: Frames) -> Text {
  "# {promise_words}{frames.with_noun("frame")}. Replay it with these options:"
}

fn check_promises(top: [Str], route: Route) {
  claim if succeeds {
    every line in top {
      if promise_in(line) is some(promise) { promise.is_kept_by(route) }
    }
  }

  for index, line in top {
    promise = promise_in(line) else continue
    if promise.is_kept_by(route) { continue }

    said = "this says that the route lasts until frame {promise.digits}"
    fail mistake(index, "{said}, but it ends on frame {route.last_frame()}")
  }
}

// The count may be written with or without commas, and anything may follow its noun.
inline fn promise_in(line: Str) -> Promise? {
  comment = try only_comment(line)
  (count, some(noun)) = (try comment.strip_prefix(promise_words)).cut(' ') else return none
  digits = count.replace(",", "")
  is_number = not digits.is_empty() and digits.bytes.all(byte => byte.is_digit())
  is_of_frames = noun.starts_with(if digits == "1" { "frame" } else { "frames" })
  if is_number and is_of_frames { Promise { digits } } else { none }
}

// Headings

const misplaced = "a heading has to come before every waypoint and any other heading"

fn heading_line(heading: Setup) -> Text {
  "# --difficulty {number.text(heading.difficulty)} --seed {heading.seed}"
    + " --speed {number.text(heading.speed)} --size {number.text(heading.size)}"
}

fn read_heading(top: [Str]) -> Setup? {
  claim if succeeds {
    every line in top {
      if heading_in(line) is some(comment) {
        result is not none and result == parse_heading(comment)
      }
    }
  }

  var heading: Setup? = none
  for index, line in top {
    comment = heading_in(line) else continue
    if heading is not none { fail mistake(index, misplaced) }

    heading = parse_heading(comment)
      else fail mistake(index, "expected a heading such as `{heading_line(setup.usual)}`")
  }

  heading
}

// Returns the text after the `#` if the line is meant as a heading, even if it's a wrong one.
inline fn heading_in(line: Str) -> Str? {
  comment = try only_comment(line)
  name = try comment.strip_prefix("--")
  if unicode.is_letter(try name.chars.first()) { comment } else { none }
}

fn parse_heading(comment: Str) -> Setup? {
  ["--difficulty", difficulty, "--seed", seed, "--speed", speed, "--size", size] =
    comment.words().list() else return none
  Setup {
    difficulty: try number.parse(difficulty),
    seed: try seed.to_int(),
    speed: try NonNegative.of(try number.parse(speed)),
    size: try NonNegative.of(try number.parse(size)),
  }
}

// Waypoints

// Each line after the first has a comment that says how the player got there.
fn waypoint_lines(route: Route) -> Text {
  var text = ""
  for i, to in route.waypoints {
    line = "frame {to.frame} at {to.position}"
    if i == 0 {
      text.add("{line}\n")
      continue
    }

    from = route.waypoints[i - 1]
    duration = (to.frame - from.frame).with_noun("frame")
    text.add("{line.pad_end(23)} # {direction(from.position, to.position)} for {duration}\n")
  }

  text
}

fn direction(from: Point, to: Point) -> Str {
  names = [
    ["up-left", "up", "up-right"],
    ["left", "wait", "right"],
    ["down-left", "down", "down-right"],
  ]
  names[(to.y - from.y).sign() + 1][(to.x - from.x).sign() + 1]
}

// Reads the lines from the first waypoint's on. It looks out for a late heading as it goes, so that
// the first mistake in the file is the one that's reported.
fn read_waypoints(lines: [Str], first: Size) -> Route {
  require first == lines.size or has_waypoint(lines[first])
  claim if succeeds {
    every at in first..lines.size { heading_in(lines[at]) is none }
  }

  if first == lines.size { fail mistake(0, "the route is empty") }

  start = read_waypoint(lines[first], first)
  if start.frame != 0 { fail mistake(first, "a route has to start on frame 0") }

  var route = Route.starting_at(start.position)
  for index in first + 1..lines.size {
    if not has_waypoint(lines[index]) {
      if heading_in(lines[index]) is not none { fail mistake(index, misplaced) }
      continue
    }

    waypoint = read_waypoint(lines[index], index)
    if waypoint.frame <= route.last_frame() { fail mistake(index, "the frames have to increase") }
    route.add(waypoint)
  }

  route
}

// Whatever isn't a comment is meant as a waypoint, even if it's a wrong one.
fn has_waypoint(line: Str) -> Bool { not without_comment(line).is_blank() }

fn read_waypoint(line: Str, index: Int) -> Waypoint {
  waypoint = parse_waypoint(without_comment(line))
    else fail mistake(index, "expected a line such as `frame 0 at 120,210`")
  if not waypoint.position.is_on_field() { fail mistake(index, "this is off the field") }

  waypoint
}

fn parse_waypoint(line: Str) -> Waypoint? {
  ["frame", frame, "at", position] = line.words().list() else return none
  Waypoint { frame: try Frames.of(try frame.parse_digits(10)), position: try Point.read(position) }
}
