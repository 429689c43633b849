// Shows a frame as text.
import ./geometry { Point }
import ./number
import ./script { Script }
import ./world { World }

pub type View = picture | counts | positions

// A terminal's characters are about twice as tall as they're wide.
const columns = 60
const rows = 30

// Every view starts with a line of population counts.
pub fn View.show(self, world: World, script: Script, player: Point) -> Text {
  counts = population(world, script)
  match self {
    :picture => counts + picture(world, script, player)
    :counts => counts
    :positions => counts + positions(world, script)
  }
}

fn population(world: World, script: Script) -> Text {
  var counts = List.filled(script.patterns.size, 0), parts = List<Text>()
  for each in world.projectiles { counts[each.pattern] += 1 }
  for index, count in counts {
    if count > 0 { parts.push("{script.patterns[index].name} {count}") }
  }

  breakdown = if parts.is_empty() { "" } else { " ({parts.join(", ")})" }
  "frame {world.frame}: {world.projectiles.size} alive{breakdown}\n"
}

fn picture(world: World, script: Script, player: Point) -> Text {
  var cells = List<Ascii>.filled(rows * columns, ' ')

  // The oldest is drawn last, so that a launcher isn't hidden by its children.
  for each in reverse world.projectiles {
    if each.position.is_on_field() {
      cells[cell_of(each.position)] = script.patterns[each.pattern].glyph
    }
  }

  cells[cell_of(player)] = '@'

  border = "+{"-".repeat(columns)}+\n"
  var text = copy border
  for row in cells.chunks(columns) {
    text.push('|')
    for glyph in row { text.push(glyph) }
    text.add("|\n")
  }

  text + border
}

// The right and bottom edges belong to the last column and row.
fn cell_of(point: Point) -> Int {
  require point.is_on_field()

  column = min(point.x * columns / geometry.field_size, columns - 1)
  row = min(point.y * rows / geometry.field_size, rows - 1)
  row * columns + column
}

fn positions(world: World, script: Script) -> Text {
  var text = ""
  for each in world.projectiles {
    text.add("  {script.patterns[each.pattern].name} at {each.position}")
    text.add(" heading {number.text(each.heading)} speed {number.text(each.speed)}")
    text.add(" size {number.text(each.size)}\n")
  }

  text
}
