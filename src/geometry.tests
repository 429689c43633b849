import ./helpers { Nearby }

const center = Point { x: 120_000, y: 120_000 }

test "0 is up, and headings go clockwise" {
  expect center.moved(0, 2000) == Point { x: 120_000, y: 118_000 }
  expect center.moved(90_000, 2000) == Point { x: 122_000, y: 120_000 }
  expect center.moved(180_000, 2000) == Point { x: 120_000, y: 122_000 }
  expect center.moved(210_000, 2000) == Point { x: 119_000, y: 121_732 }
}

test "a move may end on the margin, but not beyond it" {
  heading = each(0, 90_000, 180_000, 270_000)
  (size, to_margin) = each((0, 180_000), (60_000, 180_000), (60_001, 180_001), (200_000, 320_000))
  expect center.moved(heading, to_margin).is_in_play(size)
  expect not center.moved(heading, each(to_margin + 1, 1_000_000_000_000)).is_in_play(size)
}

test "every sine agrees with floating point to six places" {
  for angle in 0..full_turn {
    exact = (F64(angle) / 1000.0).to_radians().sin() * 1_000_000.0
    expect (F64(times_sine(1_000_000, angle)) - exact).abs() < 0.51
  }
}

test "mirrored headings move by mirrored amounts" (length: Number, angle: Heading) {
  expect times_sine(length, -angle) == -times_sine(length, angle)
  expect times_cosine(length, -angle) == times_cosine(length, angle)
}

test "the heading to a target is right to a thousandth of a degree" (from: Nearby, to: Nearby) {
  check_heading(from.point(), to.point())
}

test "the heading to a target is as right from far away" (from: Point, to: Point) {
  check_heading(from, to)
}

fn check_heading(from: Point, to: Point) {
  if from == to {
    expect from.heading_to(to) == 180_000
    return
  }

  exact = F64(to.x - from.x).atan2(F64(from.y - to.y)).to_degrees() * 1000.0
  error = (F64(from.heading_to(to)) - exact).abs()
  expect error < 1.01 or (error - 360_000.0).abs() < 1.01
}

test "the heading along an axis or a diagonal is exact" {
  heading = each(0..8) * 45_000
  target = center.moved(heading, 50_000)
  expect center.heading_to(target) == heading
}

test "a distance includes its limit" {
  corner = Point { x: 123_000, y: 124_000 }
  expect center.is_within(5000, corner) and not center.is_within(4999, corner)
}

test "a point reads back as it was written" (nearby: Nearby) {
  expect Point.read(nearby.point().text()) == nearby.point()
}

expect Point.read(each("", "1", "1,", "1,2,3", "1,301")) is none
