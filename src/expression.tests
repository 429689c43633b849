import scan
import ./syntax

// Works out an expression in which `depth` is 3.
fn value_of(source: Str, player: Point? = none, seed: Int? = 1) -> Text {
  var input = syntax.scanner(source), rng = seed.map(each => random.new(each))
  expression = syntax.read_expression(edit input, ["depth"])
  input.expect_end()
  context = Context {
    variables: [3000],
    difficulty: 250,
    seed,
    frame: 7,
    age: 2,
    position: Point { x: 10_000, y: 20_000 },
    heading: 90_000,
    speed: 1500,
    size: 4000,
    player,
  }

  number.text(expression.evaluate(context, edit rng))
}

test "arithmetic has the usual precedence, and goes from left to right" {
  expect value_of("1 + 2 * depth") == "7"
  expect value_of("(1 + 2) * -depth") == "-9"
  expect value_of("10 - 3 - 2") == "5"
  expect value_of("1 / 8 * 2") == "0.25"
  expect value_of("7.5 % 2") == "1.5" and value_of("-1 % 360") == "359"
}

test "conditions are 1 or 0" {
  expect ["<", "<=", "==", "!=", ">=", ">"].map(sign => value_of("2 {sign} 2")).join("") == "011010"
  expect ["<", "<=", "==", "!=", ">=", ">"].map(sign => value_of("1 {sign} 2")).join("") == "110100"
  expect value_of("5 or 0 and 0") == "1" and value_of("0 or 5") == "1" and value_of("0 or 0") == "0"
  expect value_of("not 1 > 2 and 7") == "1" and value_of("1 and 0") == "0"
}

test "`and` and `or` stop once they know the answer" {
  expect value_of("0 and 1 / 0") == "0" and value_of("1 or 1 / 0") == "1"
}

test "a script reads its projectile and the world" {
  names = ["difficulty", "frame", "age", "x", "y", "heading", "speed", "size"]
  expect names.map(name => value_of(name)).join(" ") == "0.25 7 2 10 20 90 1.5 4"
  expect value_of("aim", player: Point { x: 0, y: 30_000 }) == "225"
}

test "functions" {
  expect value_of("sin(30)") == "0.5" and value_of("cos(-180)") == "-1"
  expect value_of("abs(-2.5)") == "2.5" and value_of("floor(-2.5)") == "-3"
  expect value_of("min(1, 2)") == "1" and value_of("max(1, 2)") == "2"
  expect value_of("scale(10, 30)") == "15" and value_of("scale(30, 10)") == "25"
}

test "random includes its first number, and leaves out its second" {
  seen = Set.of(List.filled_by(50, seed => value_of("random(1, 1.003)", seed: seed)))
  expect seen == Set<Text>.of(["1", "1.001", "1.002"])
  expect value_of("random(4, 4)") == "4"
}

test "variant cycles through its choices as the seed goes up, and carries on below 0" {
  cycle = List.filled_by(9, at => value_of("variant(3)", seed: at - 4))
  expect cycle.join(" ") == "2 0 1 2 0 1 2 0 1"
}

test "variant is exact for the largest seeds and the most choices" {
  (seed, count, expected) = each(
    (Int.max_value(), 97, "78"),
    (Int.max_value(), 1_000_000_000, "854775807"),
    (Int.min_value(), 3, "1"),
    (Int.min_value(), 1_000_000_000, "145224192"),
    (-1, 1_000_000_000, "999999999"),
  )
  expect value_of("variant({count})", seed: seed) == expected
}

test "variant's number is any expression, which rounds down and has to be at least 1" {
  expect value_of("variant(depth + 1.999)", seed: 7) == "3"
  expect value_of("variant(variant(5))", seed: 13) == "1"
  expect value_of("variant({each("1", "1.999")})", seed: 7) == "0"
  expect value_of("variant({each("0.999", "0", "-0.001", "-3")})") fails Problem.no_variants
}

test "a value that can't be worked out is a problem" {
  expect value_of(each("1 / 0", "1 % 0")) fails Problem.division_by_zero
  expect value_of("random(2, 1)") fails Problem.backward_range
  expect value_of("aim") fails Problem.aims_at_no_player
}

test "a result that doesn't fit is a problem" {
  source = each("1000000000 + 0.001", "-1000000000 - 1", "40000 * 40000", "2000000 / 0.001")
  expect value_of(source) fails Problem.out_of_range
}

test "a mistake is reported where it is" {
  expect value_of("1 + dept") fails scan.ParseError {
    message: "unknown name `dept`",
    column: 5,
    ..,
  }

  expect value_of("tan(1)") fails scan.ParseError { message: "unknown function `tan`", .. }
  expect value_of("1 +") fails scan.ParseError { message: "expected a value", column: 4, .. }
  expect value_of(each("1 < 2 < 3", "0.0001", "min(1)", "(1", "wait")) fails scan.ParseError { .. }
}

test "long and deep expressions don't overflow the stack" {
  expect value_of("0" + " + 1".repeat(100_000)) == "100000"
  expect value_of("(".repeat(100) + "1" + ")".repeat(100)) == "1"
  expect value_of(each("(", "-", "not ", "abs(").repeat(100_000)) fails TooDeep {}
}

test "with no seed, `random` is only a problem if it draws" {
  expect value_of("random(4, 4) + (0 and random(0, 1))", seed: none) == "4"
  expect value_of(
    each("random(0, 0.001)", "0 * random(0, 1)", "random(0, 1) + aim"),
    seed: none,
  ) fails Problem.needs_a_seed
  expect value_of("aim + random(0, 1)", seed: none) fails Problem.aims_at_no_player
  expect value_of("random(2, 1)", seed: none) fails Problem.backward_range
}

test "with no seed, `variant` is only a problem if there's a choice" {
  expect value_of("variant(1.999) + (0 and variant(2))", seed: none) == "0"
  expect value_of(each("variant(2)", "0 * variant(3)"), seed: none) fails Problem.needs_a_seed
  expect value_of("variant(0)", seed: none) fails Problem.no_variants
}
