// sparks COMMAND SCRIPT
//
// This is the only module that reads files or prints.
import cli
import io
import scan
import system { Stdout }
import ./compiler
import ./dodge
import ./number { Frames }
import ./options { Dodge, Options, Replay, Run }
import ./projectile { Fault, Loss }
import ./replay { Mishap, Player }
import ./route { Route }
import ./route_file
import ./script { Script }
import ./search { Goal }
import ./setup { Setup }
import ./survey { Label, Plan }
import ./world { Fight, World }

// Input that can't be used, with the message for the user.
type Refusal { message: Text }

// Some editors begin a file with a byte-order mark, which the designer can't see.
fn read_text(file: cli.File) -> Text {
  text = io.read_text(file.path()) catch e { fail Refusal { message: "{e.unquoted()}" } }
  text.trim_prefix("\u{feff}")
}

// Returns the route, and the options to play it with unless the command line gives others.
fn read_route(file: cli.File) -> (Setup, Route) {
  text = read_text(file)
  parsed = route_file.parse(text) catch e {
    fail Refusal { message: "{file.text()}:{e.line}: {e.message}" }
  }

  (parsed.heading else setup.usual, parsed.route)
}

// A script's file, for messages about what happens as it runs. A survey gives each
// message a label, to say which fight it's about.
type Source { name: Text, text: Text, has_warned: Bool = false }

fn read_script(file: cli.File) -> (Script, Source) {
  source = Source { name: file.text(), text: read_text(file) }
  script = compiler.compile(source.text) catch e {
    fail Refusal { message: "{source.name}:{e.line}:{e.column}: {e.message}" }
  }

  (script, source)
}

fn Source.message(self, at: Size, frame: Frames, what: Str, label: Label?) -> Text {
  scan.Position { line, column } = scan.position(@text, at)
  ending = if label is some(fight) { " ({fight})" } else { "" }
  "{@name}:{line}:{column}: on frame {frame}: {what}{ending}"
}

// Prints one warning at most, however often it's called.
fn Source.warn_of(edit self, first_loss: Loss?, label: Label? = none) {
  loss = first_loss else return
  if @has_warned { return }

  @has_warned = true
  warning = "warning: this launch is too far past an edge, so it makes nothing"
  Log.line("sparks: {system.unquoted_line(@message(loss.at, loss.frame, warning, label))}")
}

// Returns the refusal for a mistake on some frame, after any warning that's still due.
fn Source.refuse(edit self, fault: Fault, label: Label? = none) -> Refusal {
  @warn_of(fault.first_loss, label)
  Refusal { message: @message(fault.at, fault.frame, fault.problem.message, label) }
}

// Compiles the script and passes its fight to `play`. A mistake in the script, whether it's found
// now or on some frame, is refused with its line.
fn with_fight<E>(
  file: cli.File,
  options: Options,
  defaults: Setup,
  play: fn(Fight, edit Source) -> u8 fails Fault | E,
) -> u8 {
  var (script, source) = read_script(file)
  fight = Fight {
    script,
    difficulty: options.difficulty?.value else defaults.difficulty,
    seed: options.seed else defaults.seed,
  }

  play(fight, edit source) catch Fault(fault) { fail source.refuse(fault) }
}

fn print_lines(text: Str) { Console.print(text.trim_suffix("\n")) }

fn run(fight: Fight, edit source: Source, options: Run) -> u8 {
  var world = World.new(fight, options.player), peak = world.projectiles.size, peak_frame = 0
  while world.frame < options.frames {
    world = world.next(fight, options.player)
    source.warn_of(world.first_loss)
    if world.projectiles.size > peak { (peak, peak_frame) = (world.projectiles.size, world.frame) }
    if world.frame % options.every == 0 and world.frame < options.frames {
      print_lines(options.show.show(world, fight.script, options.player))
    }
  }

  print_lines(options.show.show(world, fight.script, options.player))
  Console.print("{world.launched} launched in all, and at most {peak} alive, on frame {peak_frame}")
  0
}

fn find_route(fight: Fight, edit source: Source, goal: Goal, options: Dodge) -> u8 {
  finding = if options.roomiest {
    dodge.roomiest(fight, goal, world => source.warn_of(world.first_loss)).map(((text, _)) => text)
  } else {
    dodge.dodge(fight, goal, world => source.warn_of(world.first_loss))
  }

  match finding {
    :found(text) => {
      print_lines(text)
      0
    }
    :trapped(frame) => {
      Console.print(
        "no route on a grid of {goal.spacing.with_noun("pixel")} survives frame {frame}"
      )
      1
    }
  }
}

// A survey can take a long time, so its lines don't wait in a buffer.
fn print_now(line: Str) {
  Console.print(line)
  _ = Stdout.flush()
}

fn print_survey(file: cli.File, goal: Goal, plan: Plan) -> u8 {
  var (script, source) = read_script(file)
  has_passed = survey.run(
    script,
    goal,
    plan,
    print_now,
    (loss, label) => source.warn_of(loss, label),
  ) catch stopped {
    fail source.refuse(stopped.fault, stopped.label)
  }

  if has_passed { 0 } else { 1 }
}

fn play_route(
  fight: Fight,
  edit source: Source,
  path: Route,
  options: Replay,
  defaults: Setup,
) -> u8 {
  player = Player {
    speed: options.speed?.value else defaults.speed,
    size: options.size?.value else defaults.size,
  }

  ending = replay.replay(fight, path, player, world => {
    source.warn_of(world.first_loss)
    if world.frame > 0 and world.frame % options.every == 0 {
      print_lines(options.show.show(world, fight.script, path.position_on(world.frame)))
    }
  })

  source.warn_of(ending.world.first_loss)
  frame = ending.world.frame
  position = path.position_on(frame)
  print_lines(options.show.show(ending.world, fight.script, position))
  mishap = ending.mishap else {
    Console.print("survived to frame {frame}")
    return 0
  }

  Console.print(
    "failed on frame {frame}: the player at {position} {describe(mishap, fight, frame)}"
  )
  1
}

fn describe(mishap: Mishap, fight: Fight, frame: Frames) -> Text {
  match mishap {
    :too_fast => "moved faster than their speed"
    :off_field => "is off the field"
    :hit(shot) => "was hit by {fight.script.patterns[shot.pattern].name} at {shot.position}"
    :crossed(track) => {
      name = fight.script.patterns[track.pattern].name
      "was hit by {name} between frames {frame - 1} and {frame}"
    }
  }
}

fn perform(options: Options) -> u8 {
  match options.command {
    :run(script, settings) => with_fight(script, options, setup.usual, (fight, edit source) => {
      run(fight, edit source, settings)
    })
    :dodge(script, searched, settings) => {
      with_fight(script, options, setup.usual, (fight, edit source) => {
        find_route(fight, edit source, searched.goal(), settings)
      })
    }
    :survey(script, searched, settings) => {
      print_survey(script, searched.goal(), settings.plan(options))
    }
    :replay(script, file, settings) => {
      (defaults, path) = read_route(file)
      with_fight(script, options, defaults, (fight, edit source) => {
        play_route(fight, edit source, path, settings, defaults)
      })
    }
  }
}

fn main() -> u8 {
  options = cli.read<Options>("sparks", reject_repeats: true) catch e { return cli.report(e) }
  perform(options) catch refusal {
    io.report(2, "sparks: {system.unquoted_line(refusal.message)}")
  }
}
