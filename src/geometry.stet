// Points and angles, in whole-number arithmetic. Lengths are in thousandths of a pixel, with x
// growing to the right and y downward. Angles are in thousandths of a degree, clockwise from up.
import ./number { Frames, NonNegative, Number }

// The player stays on a square field, from 0 to this size.
pub const field_size = 240 * number.one

// A projectile can stray this far beyond the field and still curve back.
const margin = 60 * number.one

// The largest projectile can be a billion pixels out, and then move a billion more.
const furthest = 3 * number.largest_whole * number.one

const quarter_turn = 90 * number.one
pub const half_turn = 2 * quarter_turn
const full_turn = 4 * quarter_turn

pub type Heading = Int where 0 <= it < full_turn
pub type Coordinate = Int where -furthest <= it <= furthest
pub data Point { x: Coordinate, y: Coordinate }

pub fn Point.is_on_field(self) -> Bool { 0 <= @x <= field_size and 0 <= @y <= field_size }

// Returns whether a projectile of this size can be here.
pub fn Point.is_in_play(self, size: NonNegative) -> Bool {
  @is_near_field(margin) or @is_near_field(size)
}

fn Point.is_near_field(self, limit: NonNegative) -> Bool {
  -limit <= @x <= field_size + limit and -limit <= @y <= field_size + limit
}

// A projectile that covers any of the field is never out of play.
pub proof fn stays_while_it_covers(center: Point, size: NonNegative, spot: Point) {
  claim if spot.is_on_field() and center.is_within(size, spot) { center.is_in_play(size) }
}

// Returns whether the other point is no more than `distance` away.
pub fn Point.is_within(self, distance: Int, other: Point) -> Bool {
  require distance >= 0

  dx = i128(other.x - @x)
  dy = i128(other.y - @y)
  dx * dx + dy * dy <= i128(distance) * distance
}

pub fn Point.moved(self, heading: Heading, distance: Number) -> Point {
  claim result.x == @x + times_sine(distance, heading)
  claim result.y == @y - times_cosine(distance, heading)

  Point { x: @x + times_sine(distance, heading), y: @y - times_cosine(distance, heading) }
}

// Returns the point that's reached after `done` of `steps` equal steps toward the target.
pub fn Point.part_way_to(self, target: Point, done: Frames, steps: Frames) -> Point {
  require done <= steps, steps > 0

  Point {
    x: @x + number.share(target.x - @x, done, steps),
    y: @y + number.share(target.y - @y, done, steps),
  }
}

// Returns the heading from this point to the target, which is down if they're the same.
pub fn Point.heading_to(self, target: Point) -> Heading {
  right = target.x - @x
  down = target.y - @y
  from_vertical = quarter_turn.partition_point(angle => {
    i128(sine(angle)) * down.abs() < i128(sine(quarter_turn - angle)) * right.abs()
  })

  from_up = if down < 0 { from_vertical } else { half_turn - from_vertical }
  heading_of(if right < 0 { -from_up } else { from_up })
}

pub Point is Shown, FromText {
  misfit = "must be a point on the field, such as 120,210"

  fn text(self) -> Text { "{number.text(@x)},{number.text(@y)}" }

  // Reads a point such as 120,210.5, which has to be within the margin.
  fn read(text: Str) -> Point? {
    (x, y) = text.cut(',')
    point = Point { x: try number.parse(x), y: try number.parse(try y) }
    if point.is_in_play(0) { point } else { none }
  }
}

pub fn heading_of(angle: Int) -> Heading { angle.floor_mod(full_turn) }

// Returns the smaller of the two turns that lead to a heading. A half turn goes clockwise.
pub fn shortest_turn(from: Heading, to: Heading) -> Int {
  claim -half_turn < result <= half_turn
  claim heading_of(from + result) == to

  clockwise = heading_of(to - from)
  if clockwise > half_turn { clockwise - full_turn } else { clockwise }
}

// Sines are scaled by this, which leaves room to multiply two of them in an Int.
const sine_one = 1 << 30
const scaled_pi = 3_373_259_426

// Returns length × sin(angle), to the nearest thousandth.
pub fn times_sine(length: Number, angle: Int) -> Int {
  length.mul_div(sine(angle), sine_one, :half_up) else panic("a sine is at most 1")
}

pub fn times_cosine(length: Number, angle: Int) -> Int { times_sine(length, angle + quarter_turn) }

// Folding every angle into the first quarter keeps symmetric patterns exactly symmetric.
fn sine(angle: Int) -> Int {
  heading = heading_of(angle)
  in_half = heading % half_turn
  magnitude = quarter_sine(min(in_half, half_turn - in_half))
  if heading < half_turn { magnitude } else { -magnitude }
}

// Sums the Taylor series, as x × (1 - x² / (2 × 3) × (1 - x² / (4 × 5) × (1 - …))).
fn quarter_sine(angle: Int) -> Int {
  require 0 <= angle <= quarter_turn

  radians = angle * scaled_pi / half_turn
  square = radians * radians / sine_one
  var factor = sine_one
  for term in reverse 1..8 {
    factor = sine_one - square * factor / sine_one / (2 * term * (2 * term + 1))
  }

  radians * factor / sine_one
}
