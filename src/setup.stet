// The options that a route was found with, and the line of its heading that gives them.
import unicode
import ./number { NonNegative, Number }

// `speed` and `size` are the player's.
pub data Setup { difficulty: Number, seed: Int, speed: NonNegative, size: NonNegative }

pub const usual = Setup { difficulty: 500, seed: 1, speed: 2 * number.one, size: number.one }

pub fn Setup.heading(self) -> Text {
  "# --difficulty {number.text(@difficulty)} --seed {@seed}"
    + " --speed {number.text(@speed)} --size {number.text(@size)}"
}

// Whether a comment's text is meant as a heading, even if it's a wrong one.
pub fn is_heading(comment: Str) -> Bool {
  rest = comment.strip_prefix("--") else return false
  rest.chars.first() is some(first) and unicode.is_letter(first)
}

// Reads the text of a heading, after its `#`.
pub fn parse(comment: Str) -> Setup? {
  ["--difficulty", difficulty, "--seed", seed, "--speed", speed, "--size", size] =
    comment.words().list() else return none
  Setup {
    difficulty: try number.parse(difficulty),
    seed: try seed.to_int(),
    speed: try NonNegative.of(try number.parse(speed)),
    size: try NonNegative.of(try number.parse(size)),
  }
}
