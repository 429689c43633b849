test "numbers are read as thousandths" {
  expect parse("12") == 12_000
  expect parse("0.5") == 500
  expect parse("-1.025") == -1025
  expect parse("1000000000") == 1_000_000_000_000
}

test "a number that can't be held exactly is refused" {
  expect parse(each("", "-", ".5", "1.", "1.2.3", "--1", "+1", "1e3", " 1", "1.-5")) is none
  expect parse(each("0.0001", "1000000000.001", "99999999999999999999")) is none
}

test "numbers are written without trailing zeros" {
  expect [text(0), text(120_000), text(1500), text(-5)] == ["0", "120", "1.5", "-0.005"]
}

test "a number reads back as it was written" (value: Number) { expect parse(text(value)) == value }

test "products and quotients round toward zero" {
  expect multiply(1500, 2500) == 3750
  expect multiply(1, 999) == 0 and multiply(-1, 999) == 0
  expect divide(2000, 3000) == 666 and divide(-2000, 3000) == -666
}

test "a result that is out of range is refused" {
  expect multiply(largest, each(1001, largest)) is none
  expect divide(largest, 999) is none
}

test "shares are evenly spread" {
  expect [0, 1, 2, 3, 4].map(done => share(-10, done, 4)) == [0, -2, -5, -7, -10]
}
