// The coarse grid that the search moves on, and how long each move takes.
import ./geometry { Point }
import ./number { Frames, NonNegative }

// The distance between neighboring points, in whole pixels.
pub type Spacing = Int where 1 <= it <= widest
const widest = 240

// Returns the spacings of the grids that have every second point, every third and so on.
pub fn coarser_spacings(spacing: Spacing) -> List<Spacing> {
  List.filled_by(widest / spacing - 1, i => spacing * (i + 2))
}

pub table Move | dx: Int | dy: Int {
  wait         | 0       | 0
  left         | -1      | 0
  right        | 1       | 0
  up           | 0       | -1
  down         | 0       | 1
  up_left      | -1      | -1
  up_right     | 1       | -1
  down_left    | -1      | 1
  down_right   | 1       | 1
}

// A cell is a position in `points`, which go row by row.
pub type Grid {
  pub readonly points: List<Point>,
  pub readonly start: Size,
  columns: Size,
  step: Int,
}

// Returns the grid that passes through the player's start, and covers the field.
pub fn Grid.new(start: Point, spacing: Spacing) -> Grid {
  require start.is_on_field()

  step = spacing * number.one
  columns = (geometry.field_size - start.x % step) / step + 1
  rows = (geometry.field_size - start.y % step) / step + 1
  points = List.filled_by(rows * columns, cell => {
    Point { x: start.x % step + cell % columns * step, y: start.y % step + cell / columns * step }
  })

  Grid { points, start: start.y / step * columns + start.x / step, columns, step }
}

// Returns whether the move ends on the field.
pub fn Grid.allows(self, cell: Size, move: Move) -> Bool {
  from = @points[cell]
  0 <= from.x + move.dx * @step <= geometry.field_size
    and 0 <= from.y + move.dy * @step <= geometry.field_size
}

pub fn Grid.after(self, cell: Size, move: Move) -> Size { cell + move.dy * @columns + move.dx }

pub fn Grid.before(self, cell: Size, move: Move) -> Size { cell - move.dy * @columns - move.dx }

// Returns the fewest frames that a move can take, or none if the player is too slow to make it.
pub fn Grid.duration(self, move: Move, speed: NonNegative) -> Frames? {
  if move is :wait { return 1 }

  // At twice the step, every move already takes one frame.
  useful = min(speed, 2 * @step)
  per_axis = if move.dx == 0 or move.dy == 0 { useful } else { (useful * useful / 2).isqrt() }
  if per_axis == 0 { none } else { @step.ceil_div(per_axis) }
}

// Returns how far a move has gone along each axis, rounded as a route's replay rounds it.
pub fn Grid.progress(self, move: Move, done: Frames, duration: Frames) -> (Int, Int) {
  distance = number.share(@step, done, duration)
  (move.dx * distance, move.dy * distance)
}
