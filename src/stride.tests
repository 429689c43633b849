import ./helpers { model_passes_within }

fn stride(x: Int, y: Int, to_x: Int, to_y: Int) -> Stride {
  Stride { from: Point { x, y }, to: Point { x: to_x, y: to_y } }
}

test "paths that cross only touch if they're there at the same moment" {
  across = stride(-10, 0, 10, 0)
  expect across.comes_within(0, stride(0, -10, 0, 10))
  expect not across.comes_within(1, stride(0, -2, 0, 18))
}

test "the slightest graze is a touch, at any scale" {
  // The line is exactly 5 units from 0,0, at 3,4, which is a third of the way along.
  unit = each(1, 1000, 200_000_000_000)
  slant = stride(7 * unit, unit, -5 * unit, 10 * unit)
  still = stride(0, 0, 0, 0)
  expect slant.comes_within(5 * unit, still) and not slant.comes_within(5 * unit - 1, still)
}

test "every small move agrees with the model" {
  for n in 0..9.pow(4) {
    (x, y, to_x, to_y) = (n % 9 - 4, n / 9 % 9 - 4, n / 81 % 9 - 4, n / 729 - 4)
    for reach in 0..5 {
      expect stride(x + 7, y, to_x, to_y - 2).comes_within(reach, stride(7, 0, 0, -2))
        == model_passes_within(reach, x, y, to_x - x, to_y - y)
    }
  }
}
