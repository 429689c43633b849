// Whether two things that are both moving touch between one frame and the next. Nothing is rounded.
part stride_lemmas

import big { Integer }
import ./geometry { Point }

// An even move in a straight line, from one frame to the next.
pub data Stride { from: Point, to: Point }

// The sum of two radii.
pub type Reach = Int where 0 <= it <= 2_000_000_000_000

// The moment when `part` out of `whole` of the time between the frames has passed.
spec data Instant { part: Int, whole: Int }

// Whether a point that goes from x,y by dx,dy is within reach of 0,0 at this instant. Each length
// is multiplied by `whole`, to keep it a whole number.
spec fn is_within_at(instant: Instant, reach: Int, x: Int, y: Int, dx: Int, dy: Int) -> Bool {
  Instant { part, whole } = instant
  (then_x, then_y) = (whole * x + part * dx, whole * y + part * dy)
  0 <= part <= whole
    and whole > 0
    and then_x * then_x + then_y * then_y <= (whole * reach) * (whole * reach)
}

spec fn is_ever_within(reach: Int, x: Int, y: Int, dx: Int, dy: Int) -> Bool {
  opaque

  any instant: Instant { is_within_at(instant, reach, x, y, dx, dy) }
}

// Whether the two are within reach of each other at some instant, including the first and the last.
pub spec fn Stride.meets(self, reach: Int, other: Stride) -> Bool {
  (x, y) = (@from.x - other.from.x, @from.y - other.from.y)
  is_ever_within(reach, x, y, @to.x - other.to.x - x, @to.y - other.to.y - y)
}

// Whether the boxes around the two strides are within reach of each other along both axes.
pub spec fn Stride.boxes_meet(self, reach: Int, other: Stride) -> Bool {
  min(@from.x, @to.x) - reach <= max(other.from.x, other.to.x)
    and min(other.from.x, other.to.x) <= max(@from.x, @to.x) + reach
    and min(@from.y, @to.y) - reach <= max(other.from.y, other.to.y)
    and min(other.from.y, other.to.y) <= max(@from.y, @to.y) + reach
}

// The two are never further apart than this. It's measured along the axes, as the distance across
// plus the distance down, which needs no square root and so no rounding. That's never less than the
// straight distance, so an outline that's sized by it can only be too large, which just costs time.
pub fn Stride.gap_to(self, other: Stride) -> Int {
  at_start = (@from.x - other.from.x).abs() + (@from.y - other.from.y).abs()
  max(at_start, (@to.x - other.to.x).abs() + (@to.y - other.to.y).abs())
}

pub fn Stride.comes_within(self, reach: Reach, other: Stride) -> Bool {
  claim result == @meets(reach, other)

  // These are as seen from the other, so that only this one moves.
  (x, y) = (@from.x - other.from.x, @from.y - other.from.y)
  (end_x, end_y) = (@to.x - other.to.x, @to.y - other.to.y)
  (dx, dy) = (end_x - x, end_y - y)
  proof needs_both_axes(reach, x, y, dx, dy)
  if min(x, end_x) > reach or max(x, end_x) < -reach { return false }
  if min(y, end_y) > reach or max(y, end_y) < -reach { return false }

  // It's nearest after `approach / travel` of the move, or at an end if that's outside the move.
  proof nearest_decides(reach, x, y, dx, dy)
  approach = -(i128(x) * dx + i128(y) * dy)
  travel = i128(dx) * dx + i128(dy) * dy
  limit = i128(reach) * reach
  if approach <= 0 { return i128(x) * x + i128(y) * y <= limit }
  if approach >= travel { return i128(end_x) * end_x + i128(end_y) * end_y <= limit }

  // The line's squared distance is `cross² / travel`.
  cross = i128(x) * dy - i128(y) * dx
  is_product_at_most(cross, cross, limit, travel)
}

// Returns whether a × b <= c × d. Only sizes and speeds of millions of pixels need the slow way.
fn is_product_at_most(a: i128, b: i128, c: i128, d: i128) -> Bool {
  claim result == (a * b <= c * d)

  if a.checked_mul(b) is some(left) and c.checked_mul(d) is some(right) { return left <= right }

  left = Integer.from_i128(a).mul(Integer.from_i128(b))
  left.compare(Integer.from_i128(c).mul(Integer.from_i128(d))) <= 0
}
