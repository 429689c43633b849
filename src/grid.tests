test "a grid passes through the start, and reaches as near each edge as it can" {
  grid = Grid.new(Point { x: 140_000, y: 110_500 }, 100)
  expect grid.points.map(point => "{point}").join(" ")
    == "40,10.5 140,10.5 240,10.5 40,110.5 140,110.5 240,110.5 40,210.5 140,210.5 240,210.5"
  expect grid.start == 4
  expect Move.all.filter(move => grid.allows(2, move)) == [:wait, :left, :down, :down_left]
  expect grid.after(2, :down_left) == 4 and grid.before(4, :down_left) == 2
}

test "the coarser grids go up to the width of the field" {
  expect coarser_spacings(60) == [120, 180, 240] and coarser_spacings(121).is_empty()
}

test "a diagonal move takes longer" {
  grid = Grid.new(Point { x: 0, y: 0 }, 6)
  expect grid.duration(:up, 2000) == 3 and grid.duration(:up_left, 2000) == 5
  expect grid.duration(:up_left, 1_000_000_000_000) == 1
  expect grid.duration(:wait, 0) == 1 and grid.duration(:up, 0) is none
}

test "no frame of a move is too fast, and a frame fewer would be" (
  spacing: Spacing,
  tenths: u8,
  move: Move,
) {
  speed = Int(tenths) * 100 + 7
  grid = Grid.new(Point { x: 0, y: 0 }, spacing)
  duration = grid.duration(move, speed) else panic("the player can move")
  expect longest_stride(grid, move, duration) <= speed * speed
  if duration > 1 {
    expect longest_stride(grid, move, duration - 1) > speed * speed
  }
}

// Returns the square of the furthest that the move goes in one frame.
fn longest_stride(grid: Grid, move: Move, duration: Frames) -> Int {
  var longest = 0
  for done in 0..duration {
    (x, y) = grid.progress(move, done, duration)
    (next_x, next_y) = grid.progress(move, done + 1, duration)
    longest = max(longest, (next_x - x).pow(2) + (next_y - y).pow(2))
  }

  longest
}
