// The command line.
import cli
import ./geometry { Point }
import ./grid { Spacing }
import ./number { Frames, NonNegative, Number }
import ./setup
import ./snapshot { View }

// Runs arcade spark patterns, in which every projectile has its own script.
pub data Options {
  difficulty: Amount?,  // 0 is easy and 1 is hard (0.5 by default, or as a route's heading says)
  seed: Int?,  // the same seed gives the same run (1 by default, or as a route's heading says)
  command: Command,
}

pub type Command =
  | run(script: cli.File, Run)                         // print snapshots and population counts
  | dodge(script: cli.File, Dodge)                     // search for a route, or the --roomiest
  | replay(script: cli.File, route: cli.File, Replay)  // play a route, and say if it survives

pub data Run {
  frames: Frames = 600,         // how many frames to run
  every: Interval = 60,         // print every Nth frame, and the last
  show: View = :picture,        // what to print of a frame
  player: Point = usual_start,  // where the player stands
} where player.is_on_field(), "--player has to be on the field, from 0,0 to 240,240"

pub data Dodge {
  frames: Frames = 600,         // how many frames to survive
  player: Point = usual_start,  // where the player starts
  speed: Length = usual_speed,  // how far the player can move in a frame
  size: Length = usual_size,    // the player's radius
  grid: Spacing = 6,            // the distance between the grid's points
  roomiest: Bool,               // show the route that leaves the most room, up to 20 pixels
} where player.is_on_field(), "--player has to be on the field, from 0,0 to 240,240"

pub data Replay {
  speed: Length?,  // how far the player can move in a frame (2 by default, or as the heading says)
  size: Length?,  // the player's radius (1 by default, or as the heading says)
  every: Interval = 60,  // print every Nth frame, and the last
  show: View = :picture,  // what to print of a frame
}

pub Options is cli.Cli { difficulty as "-d --difficulty D", command as "COMMAND" }
Command is cli.Cli
Run is cli.Cli { show as "--show", player as "--player X,Y" }

Dodge is cli.Cli {
  player as "--player X,Y",
  speed as "--speed PIXELS",
  size as "--size PIXELS",
  grid as "--grid PIXELS"
}

Replay is cli.Cli {
  speed as "--speed PIXELS", size as "--size PIXELS", show as "--show"
}

const usual_start = Point { x: 120 * number.one, y: 210 * number.one }
const usual_speed = Length { value: setup.usual.speed }
const usual_size = Length { value: setup.usual.size }

pub type Interval = Int where it >= 1, "has to be at least 1"

// A number that may have decimals.
pub data Amount { value: Number }

pub Amount is Shown, FromText {
  misfit = "must be {number.description}"

  fn text(self) -> Text { number.text(@value) }
  fn read(text: Str) -> Amount? { Amount { value: try number.parse(text) } }
}

pub data Length { value: NonNegative }

pub Length is Shown, FromText {
  misfit = "must be a number from 0 to a billion, with at most three decimals"

  fn text(self) -> Text { number.text(@value) }
  fn read(text: Str) -> Length? { Length { value: try NonNegative.of(try number.parse(text)) } }
}
