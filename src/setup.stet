// The options that a route was found with, and the line of its heading that gives them.
import ./number { NonNegative, Number }
import ./route { Mistake }

// `speed` and `size` are the player's.
pub data Setup { difficulty: Number, seed: Int, speed: NonNegative, size: NonNegative }

pub const usual = Setup { difficulty: 500, seed: 1, speed: 2 * number.one, size: number.one }

pub fn Setup.heading(self) -> Text {
  "# --difficulty {number.text(@difficulty)} --seed {@seed}"
    + " --speed {number.text(@speed)} --size {number.text(@size)}"
}

// Reads the text of a route. Returns none if it has no heading before its first waypoint.
pub fn from_route(text: Str) -> Setup? {
  for index, line in text.lines() {
    if line.starts_with("# --difficulty") {
      return parse_heading(line) else fail Mistake {
        line: index + 1,
        message: "expected a heading such as `{usual.heading()}`",
      }
    }

    if not route.without_comment(line).is_blank() { break }
  }

  none
}

fn parse_heading(line: Str) -> Setup? {
  ["#", "--difficulty", difficulty, "--seed", seed, "--speed", speed, "--size", size] =
    line.words().list() else return none
  Setup {
    difficulty: try number.parse(difficulty),
    seed: try seed.to_int(),
    speed: try NonNegative.of(try number.parse(speed)),
    size: try NonNegative.of(try number.parse(size)),
  }
}
