// Three facts about every instant of a move, each of which saves the code from looking at them all.
//
// - Strides only meet if the boxes around them do, so `comes_within` and the index can skip the
//   rest.
// - A stride meets all that another does if its reach is longer by their gap, so a bundle's outline
//   can stand for its parts.
// - The instant when two are nearest decides whether they meet, so a few sums and products settle
//   it.
part of stride

// Boxes

pub proof fn boxes_meet_too(one: Stride, reach: Reach, other: Stride) {
  claim if one.meets(reach, other) { one.boxes_meet(reach, other) }

  (x, y) = (one.from.x - other.from.x, one.from.y - other.from.y)
  needs_both_axes(reach, x, y, one.to.x - other.to.x - x, one.to.y - other.to.y - y)
}

// A point that stays too far away along one axis is never within reach.
proof fn needs_both_axes(reach: Int, x: Int, y: Int, dx: Int, dy: Int) {
  require reach >= 0

  spec meets_on_both = meets_on_axis(reach, x, dx) and meets_on_axis(reach, y, dy)
  claim if is_ever_within(reach, x, y, dx, dy) { meets_on_both }

  prove every instant: Instant {
    if is_within_at(instant, reach, x, y, dx, dy) { meets_on_both }
  } by {
    along_axis(instant.part, instant.whole, reach, x, dx)
    along_axis(instant.part, instant.whole, reach, y, dy)
  }
}

spec fn meets_on_axis(reach: Int, x: Int, dx: Int) -> Bool {
  min(x, x + dx) <= reach and max(x, x + dx) >= -reach
}

proof fn along_axis(part: Int, whole: Int, reach: Int, x: Int, dx: Int) {
  require 0 <= part <= whole, whole > 0, reach >= 0

  spec then = whole * x + part * dx
  claim then * then >= 0
  claim if then * then <= (whole * reach) * (whole * reach) { meets_on_axis(reach, x, dx) }

  root_is_at_most(then, whole * reach)
}

// Gaps

// Whatever one stride meets, another does too, if its reach is longer by the gap between them.
pub proof fn meets_across_gap(one: Stride, reach: Int, cover: Stride, longer: Int, other: Stride) {
  require reach >= 0, reach + cover.gap_to(one) <= longer
  claim if one.meets(reach, other) { cover.meets(longer, other) }

  // The same goes for just the last instant.
  claim if one.to.is_within(reach, other.to) {
    cover.to.is_within(longer, other.to) and cover.meets(longer, other)
  }

  (x, y) = (one.from.x - other.from.x, one.from.y - other.from.y)
  (dx, dy) = (one.to.x - other.to.x - x, one.to.y - other.to.y - y)
  (u, v) = (cover.from.x - other.from.x, cover.from.y - other.from.y)
  (du, dv) = (cover.to.x - other.to.x - u, cover.to.y - other.to.y - v)
  prove every instant: Instant {
    if is_within_at(instant, reach, x, y, dx, dy) {
      is_within_at(instant, longer, u, v, du, dv) and is_ever_within(longer, u, v, du, dv)
    }
  } by {
    Instant { part, whole } = instant
    stays_within_gap(part, whole, longer - reach, u - x, v - y, u + du - x - dx, v + dv - y - dy)
    triangle(
      whole * x + part * dx,
      whole * y + part * dy,
      whole * reach,
      whole * u + part * du,
      whole * v + part * dv,
      whole * longer,
    )
    one_instant_is_enough(instant, longer, u, v, du, dv)
  }

  triangle(x + dx, y + dy, reach, u + du, v + dv, longer)
  one_instant_is_enough(Instant { part: 1, whole: 1 }, longer, u, v, du, dv)
}

// A point that's within `gap` steps along the axes of 0,0 at both ends of its move is all the way.
proof fn stays_within_gap(part: Int, whole: Int, gap: Int, x: Int, y: Int, end_x: Int, end_y: Int) {
  spec then_x = (whole - part) * x + part * end_x
  spec then_y = (whole - part) * y + part * end_y
  claim if 0 <= part <= whole and x.abs() + y.abs() <= gap and end_x.abs() + end_y.abs() <= gap {
    then_x.abs() + then_y.abs() <= whole * gap
  }
}

// Steps along the axes take a point no further from 0,0 than their total length.
proof fn triangle(x: Int, y: Int, reach: Int, u: Int, v: Int, longer: Int) {
  claim if reach >= 0
      and x * x + y * y <= reach * reach
      and reach + (u - x).abs() + (v - y).abs() <= longer {
    u * u + v * v <= longer * longer
  }

  across = (u - x).abs()
  step_along_axis(x, y, reach, u)
  step_along_axis(y, u, reach + across, v)
  square_keeps_order(reach + across + (v - y).abs(), longer)
}

proof fn step_along_axis(x: Int, y: Int, reach: Int, u: Int) {
  spec longer = reach + (u - x).abs()
  claim if reach >= 0 and x * x + y * y <= reach * reach { u * u + y * y <= longer * longer }

  // The step gains the most when the point is on that axis, where `x` is the whole reach.
  root_is_at_most(x, reach)
}

// The nearest instant

// It's within reach at some instant exactly if it is when it's nearest.
proof fn nearest_decides(reach: Int, x: Int, y: Int, dx: Int, dy: Int) {
  spec approach = -(x * dx + y * dy)
  spec travel = dx * dx + dy * dy
  spec cross = x * dy - y * dx
  spec ever = is_ever_within(reach, x, y, dx, dy)
  claim if approach <= 0 { ever == (x * x + y * y <= reach * reach) }
  claim if approach >= travel {
    ever == ((x + dx) * (x + dx) + (y + dy) * (y + dy) <= reach * reach)
  }

  claim if 0 < approach < travel { ever == (cross * cross <= reach * reach * travel) }

  if approach <= 0 { nearest_at_start(reach, x, y, dx, dy) }
  if approach >= travel { nearest_at_end(reach, x, y, dx, dy) }
  if 0 < approach < travel {
    nearest_between(reach, x, y, dx, dy, approach, travel, cross)
  }
}

proof fn nearest_at_start(reach: Int, x: Int, y: Int, dx: Int, dy: Int) {
  require x * dx + y * dy >= 0
  claim is_ever_within(reach, x, y, dx, dy) == (x * x + y * y <= reach * reach)

  one_instant_is_enough(Instant { part: 0, whole: 1 }, reach, x, y, dx, dy)
}

// This is the start of the same move, played backward.
proof fn nearest_at_end(reach: Int, x: Int, y: Int, dx: Int, dy: Int) {
  require -(x * dx + y * dy) >= dx * dx + dy * dy

  spec ends_within = (x + dx) * (x + dx) + (y + dy) * (y + dy) <= reach * reach
  claim is_ever_within(reach, x, y, dx, dy) == ends_within

  one_instant_is_enough(Instant { part: 1, whole: 1 }, reach, x, y, dx, dy)
  prove every instant: Instant {
    if is_within_at(instant, reach, x, y, dx, dy) { ends_within }
  } by {
    recedes(instant.whole - instant.part, instant.whole, reach, x + dx, y + dy, -dx, -dy)
  }
}

proof fn nearest_between(
  reach: Int,
  x: Int,
  y: Int,
  dx: Int,
  dy: Int,
  approach: Int,
  travel: Int,
  cross: Int,
) {
  require approach == -(x * dx + y * dy), travel == dx * dx + dy * dy, cross == x * dy - y * dx
  require 0 < approach < travel
  claim is_ever_within(reach, x, y, dx, dy) == (cross * cross <= reach * reach * travel)

  off_the_line(approach, travel, reach, x, y, dx, dy)
  prove every instant: Instant {
    if is_within_at(instant, reach, x, y, dx, dy) { cross * cross <= reach * reach * travel }
  } by {
    off_the_line(instant.part, instant.whole, reach, x, y, dx, dy)
  }
}

// A point that doesn't begin by getting nearer never does.
proof fn recedes(part: Int, whole: Int, reach: Int, x: Int, y: Int, dx: Int, dy: Int) {
  require x * dx + y * dy >= 0
  claim if is_within_at(Instant { part, whole }, reach, x, y, dx, dy) {
    x * x + y * y <= reach * reach
  }
}

// By Pythagoras, its squared distance is the line's, plus the square of how far it is along the
// line from the nearest point.
proof fn off_the_line(part: Int, whole: Int, reach: Int, x: Int, y: Int, dx: Int, dy: Int) {
  spec travel = dx * dx + dy * dy
  spec cross = x * dy - y * dx
  spec along = part * travel + whole * (x * dx + y * dy)
  spec is_within = is_within_at(Instant { part, whole }, reach, x, y, dx, dy)

  require travel > 0, 0 <= part <= whole, whole > 0

  claim if is_within { cross * cross <= reach * reach * travel }
  claim if along == 0 and cross * cross <= reach * reach * travel { is_within }

  (then_x, then_y) = (whole * x + part * dx, whole * y + part * dy)
  distance = then_x * then_x + then_y * then_y

  // The prover can find this by itself, but it's why the claims hold.
  prove distance * travel == cross * cross * (whole * whole) + along * along
  square_is_nonnegative(along)
  scaling_keeps_order(distance, (whole * reach) * (whole * reach), travel)
}

// Small facts for the lemmas above

proof fn one_instant_is_enough(instant: Instant, reach: Int, x: Int, y: Int, dx: Int, dy: Int) {
  claim if is_within_at(instant, reach, x, y, dx, dy) { is_ever_within(reach, x, y, dx, dy) }
}

proof fn root_is_at_most(a: Int, b: Int) {
  claim if b >= 0 and a * a <= b * b { -b <= a <= b }
}

proof fn square_keeps_order(a: Int, b: Int) {
  claim if 0 <= a <= b { a * a <= b * b }
}

proof fn square_is_nonnegative(a: Int) { claim a * a >= 0 }
