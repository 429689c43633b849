const other = "# --difficulty 1 --seed 7 --speed 3 --size 5"

test "a heading reads back as it was written" (setup: Setup) {
  expect from_route("{setup.heading()}\r\nframe 0 at 0,0") == setup
}

test "the heading is the first such line, if it's before the first waypoint" {
  later = each(other, "# --difficulty broken")
  expect from_route("# A note\n\n{usual.heading()}\n{later}\nframe 0 at 0,0") == usual
  expect from_route("frame 0 at 0,0\n{later}") is none
}

test "a line that begins any other way is only a comment" {
  expect from_route(each("", " {other}", "#{other}", "# --seed 7", "#--difficulty 1")) is none
}

test "a heading without four valid values in dodge's form is a mistake, with its line" {
  (right, wrong) = each(
    (" 1 --seed 7 --speed 3 --size 5", ""),
    (" --size 5", ""),
    ("--size 5", "--size 5 --grid 6"),
    ("--speed 3 --size 5", "--size 5 --speed 3"),
    ("--difficulty 1", "--difficulty=1"),
    ("--difficulty 1", "--difficulty 0.0001"),
    ("--seed 7", "--seed 7.5"),
    ("--seed 7", "--seed 9223372036854775808"),
    ("--speed 3", "--speed -3"),
    ("--size 5", "--size -5"),
  )
  expect from_route("# A note\n{other.replace(right, wrong)}") fails Mistake { line: 2, .. }
}
