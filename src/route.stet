// Where the player is on each frame. A route is written as lines such as `frame 42 at 120,210`, and
// the player moves evenly, in a straight line, from each of those waypoints to the next.
import ./geometry { Point }
import ./number { Frames }
import ./setup { Setup }

pub data Waypoint { frame: Frames, position: Point }

pub type Route { pub readonly waypoints: List<Waypoint> }
  where waypoints.size > 0 and waypoints[0].frame == 0,
    every i in 1..waypoints.size { waypoints[i - 1].frame < waypoints[i].frame }

// `heading` has the options that the route was found with, if its file gives them.
pub data RouteFile { heading: Setup?, route: Route }

pub data Mistake { line: Int, message: Text }

pub fn Route.starting_at(position: Point) -> Route {
  Route { waypoints: [Waypoint { frame: 0, position }] }
}

pub fn Route.last_frame(self) -> Frames {
  claim every waypoint in @waypoints { waypoint.frame <= result }
  claim any waypoint in @waypoints { waypoint.frame == result }

  @waypoints[@waypoints.size - 1].frame
}

pub fn Route.add(edit self, waypoint: Waypoint) {
  require waypoint.frame > @last_frame()

  @waypoints.push(waypoint)
}

// Returns the waypoints at each end of the move that gets the player to this frame. On frame 0,
// both are the start.
pub fn Route.move_on(self, frame: Frames) -> (Waypoint, Waypoint) {
  require frame <= @last_frame()
  claim every i in 1..@waypoints.size {
    if @waypoints[i - 1].frame < frame <= @waypoints[i].frame {
      result == (@waypoints[i - 1], @waypoints[i])
    }
  }

  next = @waypoints.partition_point(waypoint => waypoint.frame < frame)
  (@waypoints[max(next - 1, 0)], @waypoints[next])
}

pub fn Route.position_on(self, frame: Frames) -> Point {
  require frame <= @last_frame()
  claim every waypoint in @waypoints {
    if waypoint.frame == frame { result == waypoint.position }
  }

  (from, to) = @move_on(frame)
  if to.frame == frame { return to.position }

  from.position.part_way_to(to.position, frame - from.frame, to.frame - from.frame)
}

// Each line after the first has a comment that says how the player got there.
pub fn Route.text(self) -> Text {
  var text = ""
  for i, to in @waypoints {
    line = "frame {to.frame} at {to.position}"
    if i == 0 {
      text.add("{line}\n")
      continue
    }

    from = @waypoints[i - 1]
    duration = (to.frame - from.frame).with_noun("frame")
    text.add("{line.pad_end(23)} # {direction(from.position, to.position)} for {duration}\n")
  }

  text
}

fn direction(from: Point, to: Point) -> Str {
  names = [
    ["up-left", "up", "up-right"],
    ["left", "wait", "right"],
    ["down-left", "down", "down-right"],
  ]
  names[(to.y - from.y).sign() + 1][(to.x - from.x).sign() + 1]
}

pub fn parse(text: Str) -> Route { parse_file(text).route }

pub fn parse_file(text: Str) -> RouteFile {
  spec lines = text.lines()

  // No heading is ignored.
  claim if succeeds {
    every line in lines {
      if heading_in(line) is some(comment) {
        result.heading is not none and result.heading == setup.parse(comment)
      }
    }
  }

  // The route lasts as long as each comment above its first waypoint says.
  claim if succeeds {
    every at, line in lines {
      if has_no_waypoint(lines[..at]) and promise_in(line) is some(promise) {
        promise.digits.parse_digits(10) is some(frames) and result.route.last_frame() >= frames
      }
    }
  }

  var heading: Setup? = none, found: Route? = none, promises = List<(Int, Promise)>()
  for index, line in text.lines() {
    invariant found is none or not has_no_waypoint(lines[..index])
    invariant every at in 0..index {
      if has_no_waypoint(lines[..at]) and promise_in(lines[at]) is some(promise) {
        promises.has((at, promise))
      }
    }

    if heading_in(line) is some(comment) {
      if heading is not none or found is not none {
        fail mistake(index, "a heading has to come before every waypoint and any other heading")
      }

      heading = setup.parse(comment)
        else fail mistake(index, "expected a heading such as `{setup.usual.heading()}`")
    }

    if found is none and promise_in(line) is some(promise) { promises.push((index, promise)) }

    content = without_comment(line)
    if content.is_blank() { continue }

    waypoint = parse_waypoint(content)
      else fail mistake(index, "expected a line such as `frame 0 at 120,210`")
    if not waypoint.position.is_on_field() { fail mistake(index, "this is off the field") }
    if edit found is some(route) {
      if waypoint.frame <= route.last_frame() { fail mistake(index, "the frames have to increase") }
      route.add(waypoint)
    } else {
      if waypoint.frame != 0 { fail mistake(index, "a route has to start on frame 0") }
      found = Route.starting_at(waypoint.position)
    }
  }

  route = found else fail mistake(0, "the route is empty")
  for (index, promise) in promises {
    if promise.is_kept_by(route) { continue }
    said = "this says that the route lasts until frame {promise.digits}"
    fail mistake(index, "{said}, but it ends on frame {route.last_frame()}")
  }

  RouteFile { heading, route }
}

spec fn has_no_waypoint(lines: [Str]) -> Bool {
  every line in lines { without_comment(line).is_blank() }
}

fn heading_in(line: Str) -> Str? {
  comment = try only_comment(line)
  if setup.is_heading(comment) { comment } else { none }
}

// How many frames a comment says that its route survives. That may be too many for an Int.
data Promise { digits: Text }

fn Promise.is_kept_by(self, route: Route) -> Bool {
  @digits.parse_digits(10) is some(frames) and frames <= route.last_frame()
}

// Reads a line such as `# This route survives 1,200 frames`, with or without its commas.
fn promise_in(line: Str) -> Promise? {
  (count, some(noun)) =
    (try (try only_comment(line)).strip_prefix("This route survives ")).cut(' ') else return none
  digits = count.replace(",", "")
  is_number = not digits.is_empty() and digits.bytes.all(byte => byte.is_digit())
  is_of_frames = noun.starts_with(if digits == "1" { "frame" } else { "frames" })
  if is_number and is_of_frames { Promise { digits } } else { none }
}

fn without_comment(line: Str) -> Str { line.cut('#').0 }

// Returns the text of a line that's only a comment.
fn only_comment(line: Str) -> Str? {
  (before, comment) = line.cut('#')
  if before.is_blank() { comment?.trim_start() } else { none }
}

fn parse_waypoint(line: Str) -> Waypoint? {
  ["frame", frame, "at", position] = line.words().list() else return none
  Waypoint { frame: try Frames.of(try frame.parse_digits(10)), position: try Point.read(position) }
}

fn mistake(line_index: Int, message: Str) -> Mistake { Mistake { line: line_index + 1, message } }
