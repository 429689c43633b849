// Pins what a seed means: which numbers it gives, and which part of a script gets each of them. A
// change that fails one of these tests changes the fights that designers have already saved.
import random
import ./helpers { fight_of, run_to }
import ./projectile { Projectile }

// Returns the projectiles on a frame. Each `?` in the script stands for `random(0, 100)`.
fn alive_on(frame: Int, source: Str, seed: Int) -> List<Projectile> {
  run_to(frame, fight_of(source.replace("?", "random(0, 100)"), seed)).projectiles
}

fn speeds_on(frame: Int, source: Str, seed: Int) -> List<Int> {
  alive_on(frame, source, seed).map(each => Int(each.speed))
}

// Returns the values of `random(0, 100)` that a seed starts with.
fn draws(seed: Int) -> List<Int> {
  var rng = random.new(seed)
  List.filled_by(9, _ => rng.below(100_000))
}

// These numbers come from a separate implementation of xoshiro256**, seeded by SplitMix64.
test "a seed's numbers are fixed, and its sign and its high bits count" {
  (seed, expected) = each(
    (0, [60_126, 74_777, 10_301]),
    (1, [70_292, 52_043, 57_410]),
    (9, [258, 25_148, 13_246]),
    (-9, [39_954, 94_784, 75_713]),
    ((1 << 32) + 9, [52_355, 3019, 93_281]),
    (Int.max_value(), [5511, 9799, 48_191]),
    (Int.min_value(), [81_292, 47_455, 27_134]),
  )
  expect speeds_on(1, `pattern main { repeat 3 { launch main(speed: ?) } vanish }`, seed)
    == expected
}

test "a launch draws x, y, heading, speed and size in that order, however it's written" (
  seed: Int,
) {
  for values in [
    "x: ?, y: ?, heading: ?, speed: ?, size: ?",
    "size: ?, speed: ?, heading: ?, y: ?, x: ?",
  ] {
    alive = alive_on(1, "pattern main \{ launch main({values}) }", seed)
    child = alive[1]
    drawn: List<Int> = [child.position.x, child.position.y, child.heading, child.speed, child.size]
    expect drawn == draws(seed)[..5]
  }
}

test "parameters and their defaults draw first, in the order that the pattern lists them" (
  seed: Int,
) {
  source = `
    pattern main { launch shell(x: ?, c: ?, a: ?) vanish }
    pattern shell(a = ?, b = ?, c) {
      launch main(speed: a) launch main(speed: b) launch main(speed: c) launch main(speed: x) vanish
    }
    `
  expect speeds_on(2, source, seed) == draws(seed)[..4]
}

test "projectiles draw from one sequence, oldest first, from frame 0 on" (seed: Int) {
  source = `
    pattern main(unused = ?) { launch brief launch gnat launch gnat forever { turn to ? } }
    pattern brief { turn to ? vanish }
    pattern gnat { forever { turn to ? } }
    `
  drawn = draws(seed)
  expect alive_on(2, source, seed).map(each => Int(each.heading)) == [drawn[2], drawn[4], drawn[5]]
  expect alive_on(3, source, seed).map(each => Int(each.heading)) == drawn[6..9]
}

test "an expression draws from left to right, and only for what it works out" (seed: Int) {
  [first, second, third, ..] = draws(seed) else panic("there are enough draws")
  for (value, expected) in [
    ("? - ? + 2 * ?", first - second + 2 * third),
    ("max(? + 100, ?) - 100", first),
    ("(0 and ?) + ?", first),
    ("(1 or ?) * ?", first),
    ("0 * ? + ?", second),
    ("random(0, 0) + ?", first),
    ("random(0, 0.001) + ?", second),
  ] {
    expect speeds_on(1, "pattern main \{ launch main(speed: {value}) vanish }", seed) == [expected]
  }
}

test "a turn or an acceleration draws its amount before its frames" (seed: Int) {
  drawn = draws(seed)
  first_step = drawn[0] / (1 + drawn[1] / 1000)
  expect speeds_on(1, `pattern main { accelerate ? over 1 + ? }`, seed) == [first_step]
  expect alive_on(1, `pattern main { turn ? over 1 + ? }`, seed)[0].heading == 180_000 + first_step
}

test "a statement draws once for each `random`, even if it has no effect" (seed: Int) {
  for statement in [
    `wait 0 * ?`,
    `let unused = ?`,
    `if ? < 0 {}`,
    `if ? >= 0 {} else if ? {}`,
    `repeat 2 + 0 * ? {}`,
    `launch main(x: -100, size: ?)`,
  ] {
    source = "pattern main \{ {statement} launch main(speed: ?) vanish }"
    expect speeds_on(1, source, seed) == [draws(seed)[1]]
  }
}

type Choices = Int where 1 <= it <= 1_000_000_000

// Each `#` is the same variant, in every place that a value can go.
const varied = `
  pattern main(first = #, a = ?) {
    forever {
      launch shell(speed: ? / 100, size: # % 9, given: #)
      turn # - ? over # % 3
      if # % 2 { accelerate ? / 100 }
      wait # % 2
    }
  }
  pattern shell(given, late = #, b = ?) { repeat 1 + # % 2 { turn ? - # wait 1 } let last = # }
  `

test "a fight goes as if each variant's value had been written there" (
  seed: Int,
  choices: Choices,
) {
  value = (seed % choices + choices) % choices
  for frame in 0..6 {
    expect alive_on(frame, varied.replace("#", "variant({choices})"), seed)
      == alive_on(frame, varied.replace("#", "{value}"), seed)
  }
}

test "a draw in a variant's number still counts" (seed: Int) {
  source = `pattern main { launch main(speed: 0 * variant(1 + ?) + ?) vanish }`
  expect speeds_on(1, source, seed) == [draws(seed)[1]]
}
