import ./route { Mistake }

const other = "# --difficulty 1 --seed 7 --speed 3 --size 5"

// Reads the heading of a route that begins with these lines.
fn heading_of(lines: Str) -> Setup? { route.parse_file("{lines}\r\nframe 0 at 0,0").heading }

test "a heading reads back as it was written" (setup: Setup) {
  expect heading_of(setup.heading()) == setup
}

test "a heading after another, or after a waypoint, is a mistake" {
  later = each(other, "# --difficulty broken")
  expect heading_of("# A note\n\n{usual.heading()}\n{later}") fails Mistake { line: 4, .. }
  expect route.parse("frame 0 at 0,0\n{later}") fails Mistake { line: 2, .. }
}

test "a comment is a heading only if its text begins with two dashes and a letter" {
  expect heading_of(each("", "#{other}", "# -- seed 7")) is none
  expect heading_of(" {other}") == Setup { difficulty: 1000, seed: 7, speed: 3000, size: 5000 }
  expect heading_of(each("# --seed 7", "#--difficulty 1")) fails Mistake { line: 1, .. }
}

test "a heading without four valid values in dodge's form is a mistake, with its line" {
  (right, wrong) = each(
    (" 1 --seed 7 --speed 3 --size 5", ""),
    (" --size 5", ""),
    ("--size 5", "--size 5 --grid 6"),
    ("--speed 3 --size 5", "--size 5 --speed 3"),
    ("--difficulty 1", "--difficulty=1"),
    ("--difficulty 1", "--difficulty 0.0001"),
    ("--seed 7", "--seed 7.5"),
    ("--seed 7", "--seed 9223372036854775808"),
    ("--speed 3", "--speed -3"),
    ("--size 5", "--size -5"),
  )
  expect heading_of("# A note\n{other.replace(right, wrong)}") fails Mistake { line: 2, .. }
}

test "of a bad waypoint and a bad heading, the first is reported" {
  expect heading_of("fram 0 at 0,0\n{other}") fails Mistake { line: 1, .. }
  expect heading_of("# --seed 7\nfram 0 at 0,0") fails Mistake { line: 1, .. }
}
