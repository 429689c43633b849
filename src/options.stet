// The command line.
import cli
import ./geometry { Point }
import ./grid { Spacing }
import ./number { Frames, NonNegative, Number }
import ./replay { Player }
import ./room { Pixels }
import ./search { Goal }
import ./setup
import ./snapshot { View }
import ./survey { Plan, Seeds }

// Runs arcade spark patterns, in which every projectile has its own script.
pub data Options {
  difficulty: Amount?,  // 0 is easy and 1 is hard (0.5 by default, or as a route's heading says)
  seed: Int?,  // the same seed gives the same run (1 by default, or as a route's heading says)
  command: Command,
}
  where difficulty is none or command is not :survey(_, _, Survey { difficulties: some(_), .. }),
    "give --difficulty or --difficulties, but not both",
    seed is none or command is not :survey(_, _, Survey { seeds: some(_), .. }),
    "give --seed or --seeds, but not both"

pub type Command =
  | run(script: cli.File, Run)  // print snapshots and population counts
  | dodge(script: cli.File, Search, Dodge)  // search for a route that survives, or the --roomiest
  | replay(script: cli.File, route: cli.File, Replay)  // play a route, and say if it survives
  | survey(script: cli.File, Search, Survey)  // say how much room each difficulty and seed leaves

pub data Run {
  frames: Frames = 600,         // how many frames to run
  every: Interval = 60,         // print every Nth frame, and the last
  show: View = :picture,        // what to print of a frame
  player: Point = usual_start,  // where the player stands
} where player.is_on_field(), "--player has to be on the field, from 0,0 to 240,240"

pub data Search {
  frames: Frames = 600,         // how many frames to survive
  player: Point = usual_start,  // where the player starts
  speed: Length = usual_speed,  // how far the player can move in a frame
  size: Length = usual_size,    // the player's radius
  grid: Spacing = 6,            // the distance between the grid's points
} where player.is_on_field(), "--player has to be on the field, from 0,0 to 240,240"

pub data Dodge {
  roomiest: Bool,  // show the route that leaves the most room, up to 20 pixels
}

pub data Survey {
  difficulties: Difficulties?,  // surveyed in this order (0,0.5,1 by default, or just --difficulty)
  seeds: Seeds?,  // both ends included, and 1,000 at most (1..10 by default, or just --seed)
  need: Pixels = 0,  // the pixels of room that a fight needs to pass
}

pub data Replay {
  speed: Length?,  // how far the player can move in a frame (2 by default, or as the heading says)
  size: Length?,  // the player's radius (1 by default, or as the heading says)
  every: Interval = 60,  // print every Nth frame, and the last
  show: View = :picture,  // what to print of a frame
}

pub Options is cli.Cli { difficulty as "-d --difficulty D", command as "COMMAND" }
Command is cli.Cli
Run is cli.Cli { show as "--show", player as "--player X,Y" }

Dodge is cli.Cli

Survey is cli.Cli {
  difficulties as "--difficulties D,D", seeds as "--seeds FIRST..LAST"
}

Search is cli.Cli {
  player as "--player X,Y",
  speed as "--speed PIXELS",
  size as "--size PIXELS",
  grid as "--grid PIXELS"
}

Replay is cli.Cli {
  speed as "--speed PIXELS", size as "--size PIXELS", show as "--show"
}

pub fn Search.goal(self) -> Goal {
  Goal {
    player: Player { speed: @speed.value, size: @size.value },
    start: @player,
    frames: @frames,
    spacing: @grid,
  }
}

// `--difficulty` and `--seed` each stand for a list of one.
pub fn Survey.plan(self, options: Options) -> Plan {
  difficulties: List<Number> = match options.difficulty {
    some(only) => [only.value]
    none => @difficulties?.values else [0, 500, number.one]
  }

  seeds = match options.seed {
    some(only) => Seeds { first: only, last: only }
    none => @seeds else Seeds { first: 1, last: 10 }
  }

  Plan { difficulties, seeds, need: @need }
}

const usual_start = Point { x: 120 * number.one, y: 210 * number.one }
const usual_speed = Length { value: setup.usual.speed }
const usual_size = Length { value: setup.usual.size }

pub type Interval = Int where it >= 1, "has to be at least 1"

// A number that may have decimals.
pub data Amount { value: Number }

pub Amount is Shown, FromText {
  misfit = "must be {number.description}"

  fn text(self) -> Text { number.text(@value) }
  fn read(text: Str) -> Amount? { Amount { value: try number.parse(text) } }
}

pub data Length { value: NonNegative }

pub Length is Shown, FromText {
  misfit = "must be a number from 0 to a billion, with at most three decimals"

  fn text(self) -> Text { number.text(@value) }
  fn read(text: Str) -> Length? { Length { value: try NonNegative.of(try number.parse(text)) } }
}

pub data Difficulties { values: List<Number> }

pub Difficulties is Shown, FromText {
  misfit = "must be a list such as 0,0.5,1, in which each is {number.description}"

  fn text(self) -> Text { @values.map(value => number.text(value)).join(",") }

  fn read(text: Str) -> Difficulties? {
    var values = List<Number>()
    for each in text.split(',') { values.push(try number.parse(each)) }
    Difficulties { values }
  }
}
