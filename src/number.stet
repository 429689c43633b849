// The numbers in scripts and options. Each is stored as a whole count of thousandths, so that
// arithmetic gives the same answer on every machine.

pub const one = 1000

// The range leaves room to add numbers in an Int, and to multiply them in an i128.
pub const largest_whole = 1_000_000_000
const largest = largest_whole * one

pub type Number = Int where -largest <= it <= largest
pub type NonNegative = Int where 0 <= it <= largest

// A frame's number, or a count of frames. Scripts can read these, so they have to fit a Number.
pub type Frames = Int where 0 <= it <= largest_whole

pub const description = "a number within a billion of 0, with at most three decimals"

// Reads a number such as 12, -3 or 0.125.
pub fn parse(text: Str) -> Number? {
  (whole_digits, after_point) = text.trim_prefix("-").cut('.')
  decimals = after_point else "0"
  if decimals.size > 3 { return none }

  whole = try Frames.of(try whole_digits.parse_digits(10))
  fraction = try decimals.parse_digits(10)
  magnitude = whole * one + Int(fraction) * 10.pow(3 - decimals.size)
  Number.of(if text.starts_with("-") { -magnitude } else { magnitude })
}

// Writes a number with no trailing zeros.
pub fn text(value: Int) -> Text {
  sign = if value < 0 { "-" } else { "" }
  var decimals = (value.abs() % one).zero_pad(3)
  while decimals.ends_with("0") { _ = decimals.pop() }
  point = if decimals.is_empty() { "" } else { "." }
  "{sign}{value.abs() / one}{point}{decimals}"
}

// Products and quotients round toward 0, so that a mirrored pattern is an exact mirror image.
pub fn multiply(a: Number, b: Number) -> Number? { Number.of(try a.mul_div(b, one, :down)) }

pub fn divide(a: Number, b: Number) -> Number? {
  require b != 0

  Number.of(a * one / b)
}

// Returns the part of `total` that is covered after `done` of `steps` equal steps. Working from the
// total each time keeps rounding errors from adding up.
pub fn share(total: Int, done: Frames, steps: Frames) -> Int {
  require done <= steps, steps > 0
  claim min(total, 0) <= result <= max(total, 0)
  claim if done == steps { result == total }

  Int(i128(total) * done / steps)
}
