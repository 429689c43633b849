// The command line.
import cli
import ./geometry { Point }
import ./number { Frames, Number }
import ./snapshot { View }

// Runs arcade spark patterns, in which every projectile has its own script.
pub data Options {
  difficulty: Amount = Amount { value: 500 },  // 0 is easy and 1 is hard
  seed: Int = 1,                               // the same seed gives the same run
  command: Command,
}

pub type Command =
  | run(script: cli.File, Run)  // print snapshots and population counts

pub data Run {
  frames: Frames = 600,         // how many frames to run
  every: Interval = 60,         // print every Nth frame, and the last
  show: View = :picture,        // what to print of a frame
  player: Point = usual_start,  // where the player stands
} where player.is_on_field(), "--player has to be on the field, from 0,0 to 240,240"

pub Options is cli.Cli { difficulty as "-d --difficulty D", command as "COMMAND" }
Command is cli.Cli
Run is cli.Cli { show as "--show", player as "--player X,Y" }

const usual_start = Point { x: 120 * number.one, y: 210 * number.one }

pub type Interval = Int where it >= 1, "has to be at least 1"

// A number that may have decimals.
pub data Amount { value: Number }

pub Amount is Shown, FromText {
  misfit = "must be {number.description}"

  fn text(self) -> Text { number.text(@value) }
  fn read(text: Str) -> Amount? { Amount { value: try number.parse(text) } }
}
