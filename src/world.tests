import scan
import ./helpers { boss_doing, fight_of, frames_to, run_to }

// Describes the projectiles on each frame from 1 on, with a bar between frames.
fn story(fight: Fight, frames: Int, describe: fn(Projectile) -> Text) -> Text {
  frames_to(frames, fight)[1..].map(world => world.projectiles.map(describe).join(" ")).join(" | ")
}

fn positions(fight: Fight, frames: Int) -> Text { story(fight, frames, each => "{each.position}") }

fn headings(body: Str, frames: Int) -> Text {
  story(boss_doing(body), frames, each => number.text(each.heading))
}

fn speeds(body: Str, frames: Int) -> Text {
  story(boss_doing(body), frames, each => number.text(each.speed))
}

test "a new projectile first moves on the following frame" {
  fight = boss_doing("launch spark(speed: 2) vanish")
  expect positions(fight, 3) == "120,60 | 120,62 | 120,64"
}

test "a new projectile first runs its script on the following frame" {
  fight = fight_of(`pattern main { launch main }`)
  expect story(fight, 3, each => "{each.age}") == "1 0 | 2 1 0 | 3 2 1 0"
}

test "a child starts where its launcher is, and inherits its heading, speed and size" {
  fight = fight_of(`
    pattern main { launch shell(x: 10, heading: 90, speed: 3, size: 5) vanish }
    pattern shell { wait 1 launch spark }
    pattern spark {}
    `)
  expect positions(fight, 4) == "10,60 | 13,60 | 16,60 13,60 | 19,60 16,60"
  expect story(fight, 3, each => "{each.size}").ends_with("| 5000 5000")
}

test "a parameter is inherited down the generations, as a copy" {
  fight = fight_of(`
    pattern main(pace = 1) { launch relay set pace = 9 vanish }
    pattern relay(pace = 7) { set pace = pace + 1 launch spark vanish }
    pattern spark(pace) { accelerate to pace }
    `)
  expect story(fight, 3, each => number.text(each.speed)) == "0 | 0 | 2"
}

test "a wait is rounded down to whole frames" {
  expect speeds("wait 2.9 accelerate 1 wait 0 wait 0.9 accelerate 1", 3) == "0 | 0 | 2"
}

test "a long wait ends on its frame" {
  expect speeds("wait 70000 vanish", 70_001).ends_with("| 0 | ")
}

test "a child's script sees an age of 1 on the frame after its launch" {
  fight =
    fight_of(`pattern main { wait 2 launch dial vanish } pattern dial { turn to 10 * frame + age }`)
  expect story(fight, 4, each => number.text(each.heading)) == "180 | 180 | 180 | 41"
}

test "a turn is spread evenly, and adds up exactly" {
  expect headings("turn 100 over 3", 4) == "213.333 | 246.666 | 280 | 280"
  expect headings("turn -720 over 3", 3) == "300 | 60 | 180"
  expect headings("turn 200", 1) == "20"
}

test "a turn to a heading goes the short way" {
  expect headings("turn to 10 turn to -30 over 2", 2) == "350 | 330"
  expect headings("turn to 0 over 2", 2) == "270 | 0"
}

test "a script carries on during a change, and a new change replaces the old one" {
  expect speeds("accelerate 4 over 4 wait 2 accelerate to -1 over 2", 5) == "1 | 2 | 0.5 | -1 | -1"
  expect headings("turn 40 over 4 wait 2 turn 1", 4) == "190 | 200 | 201 | 201"
  expect positions(boss_doing("turn to 90 accelerate 2 over 2"), 3) == "121,60 | 123,60 | 125,60"
}

test "an acceleration carries on through 0, and a negative speed moves backward" {
  expect speeds("accelerate 2 accelerate -12 over 3", 4) == "-2 | -6 | -10 | -10"
  expect speeds("accelerate to -10 over 3", 3) == "-3.333 | -6.666 | -10"
  expect speeds("accelerate -9 accelerate to 3 over 3", 3) == "-5 | -1 | 3"
  expect positions(boss_doing("accelerate to -120 over 3"), 3) == "120,20 | 120,-60 | "
}

test "a change can be large and long" {
  expect speeds("accelerate to -1000000000 over 1000000000", 3) == "-1 | -2 | -3"
  expect headings("turn 1 over 3000", 3001).ends_with("| 180.999 | 181 | 181")
}

test "a child doesn't inherit a change that's under way" {
  expect speeds("accelerate 4 over 4 wait 1 launch spark", 3) == "1 | 2 1 | 3 1"
  expect headings("turn 4 over 4 wait 1 launch spark", 3) == "181 | 182 181 | 183 181"
}

test "a repeat counts from 0, and works out its count once" {
  body = `let n = 3.5 repeat n as i { set n = 0 launch spark(speed: i) } vanish`
  expect speeds(body, 1) == "0 1 2"
  expect speeds(`repeat -1 { accelerate 1 }`, 1) == "0"
}

test "an `if` takes the first branch that's true" {
  body = `forever { if age < 2 { turn to 1 } else if age < 3 { turn to 2 } else { turn to 3 } }`
  expect headings(body, 3) == "1 | 2 | 3"
}

test "`forever` begins a pass at most once a frame" {
  expect speeds(`forever { accelerate 1 }`, 3) == "1 | 2 | 3"
  expect speeds(`forever { accelerate 1 wait 2 }`, 5) == "1 | 1 | 2 | 2 | 3"
  expect speeds(`forever { forever {} }`, 2) == "0 | 0"
}

test "a projectile is removed when it vanishes or passes the margin" {
  expect positions(boss_doing("vanish launch spark"), 1) == ""
  expect positions(boss_doing("accelerate 120"), 3) == "120,180 | 120,300 | "
  expect positions(boss_doing("launch spark(x: -60.001)"), 1) == "120,60"
}

test "a frame has the track of each move that counts, and then of each new projectile" {
  fight = fight_of(`
    pattern main {
      launch exit(speed: 400) launch brief(speed: 400) launch stay(speed: 1) wait 1 launch stay
    }
    pattern exit {} pattern brief { vanish } pattern stay {}
    `)
  tracks = run_to(2, fight).tracks.map(track => {
    "{fight.script.patterns[track.pattern].name} {track.from?.text() else "new"} {track.to}"
  })

  expect tracks
    == ["main 120,60 120,60", "exit 120,60 120,460", "stay 120,60 120,61", "stay new 120,60"]
}

test "a large projectile's margin is its own size, and not its launcher's" {
  expect positions(boss_doing("launch spark(x: 440, size: 200) vanish"), 1) == "440,60"
  expect positions(boss_doing("launch spark(x: 440.001, size: 200) vanish"), 1) == ""

  fight = fight_of(`
    pattern main { launch disc(y: -100, size: 100) vanish }
    pattern disc { launch disc(size: 99) launch disc(x: 0) }
    `)
  expect positions(fight, 2) == "120,-100 | 120,-100 0,-100"
}

test "a projectile can be over a billion pixels out, but its script can't read that" {
  source = `
    pattern main { launch disc(x: 1000000000, heading: 90, speed: 1, size: 1000000000) vanish }
    pattern disc { wait 1 turn 0 * x }
    `
  expect positions(fight_of(source), 2) == "1000000000,60 | 1000000001,60"
  expect positions(fight_of(source), 3) fails Fault { problem: :out_of_range, frame: 3, .. }
}

test "the cap counts all that began the frame and all launched since, and allows exactly a million" {
  set_time_limit(120s)

  // Frame 2 begins with four. One vanishes, one leaves, and the last two share the launches.
  (last, is_allowed) = each(("", true), ("launch p(y: -61)", true), ("launch p", false))
  source = """
    pattern main \{ launch p(speed: 400) launch first launch second wait 1 vanish }
    pattern first \{ repeat 999990 \{ launch p } }
    pattern p \{}
    pattern second \{ repeat 6 \{ launch p } {last} }
    """
  fight = fight_of(source)
  world = run_to(1, fight)
  if is_allowed {
    expect world.next(fight, none).projectiles.size == 999_998
  } else {
    expect world.next(fight, none) fails Fault { problem: :too_many, frame: 2, .. }
  }
}

test "a script aims at where the player is" {
  fight = boss_doing("turn to aim")
  world = run_to(0, fight).next(fight, Point { x: 20_000, y: 160_000 })
  expect world.projectiles[0].heading == 225_000
}

test "a fault has its statement and its frame" {
  expect speeds("wait 2 wait -0.5", 3) fails Fault {
    problem: :negative_frames,
    at: 22,
    frame: 3,
    ..,
  }

  expect speeds("turn 1 over -1", 1) fails Fault { problem: :negative_frames, .. }
  expect speeds("launch spark(size: -1)", 1) fails Fault { problem: :negative_size, .. }
  expect speeds("accelerate 1 accelerate 1000000000 over 9", 1) fails Fault {
    problem: :out_of_range,
    ..,
  }

  expect speeds("turn to aim", 1) fails Fault { problem: :aims_at_no_player, .. }
  expect positions(fight_of(`pattern main(n = 1 / 0) {}`), 1) fails Fault { at: 8, frame: 0, .. }
}

test "a fight with no seed runs until its first draw" {
  source = `pattern main { accelerate 1 wait 2 turn random(0, 9) }`
  expect positions(fight_of(source, seed: none), 2) == "120,61 | 120,62"
  expect positions(fight_of(source, seed: none), 3) fails Fault {
    problem: :needs_a_seed,
    frame: 3,
    ..,
  }
}

// The expected text pins the random numbers and the rounding, which a designer's seeds rely on.
test "a seed repeats exactly, and another seed differs" {
  source = `pattern main { turn random(0, 360) accelerate random(1, 2) }`
  expect positions(fight_of(source, seed: 7), 2) == "121.217,59.609 | 122.434,59.218"
  expect positions(fight_of(source, seed: 8), 2) != positions(fight_of(source, seed: 7), 2)
}

type Few = Int where 0 <= it <= 3

type Statement =
  | wait(Few)
  | launch
  | vanish
  | repeat(Few, List<Statement>)
  | forever(List<Statement>)
  | if_odd_frame(List<Statement>, List<Statement>)

// Writes a block, in which each `launch` names this child.
fn written(block: [Statement], child: Str) -> Text {
  lines = block.map(statement => match statement {
    :wait(frames) => "wait {frames}"
    :launch => "launch {child}"
    :vanish => "vanish"
    :repeat(count, body) => "repeat {count} {written(body, child)}"
    :forever(body) => "forever {written(body, child)}"
    :if_odd_frame(odd, even) => "if frame % 2 {written(odd, child)} else {written(even, child)}"
  })

  "\{ {lines.join("\n")} }"
}

const horizon = 8

// The model follows one projectile through its whole life at once, and not a frame at a time.
data Life { clock: Int, launches: List<Int> = [], vanished_on: Int? = none }

fn Life.is_over(self) -> Bool { @clock > horizon or @vanished_on is not none }

fn Life.follow(edit self, block: [Statement]) {
  for statement in block {
    if @is_over() { return }
    match statement {
      :wait(frames) => @clock += frames
      :launch => @launches.push(@clock)
      :vanish => @vanished_on = @clock
      :repeat(count, body) => for _ in 0..count { @follow(body) }
      :forever(body) => while not @is_over() {
        began = @clock
        @follow(body)
        @clock = max(@clock, began + 1)
      }
      :if_odd_frame(odd, even) => @follow(if @clock % 2 == 1 { odd } else { even })
    }
  }
}

// Adds a projectile and its descendants to the population of each frame and generation.
fn add_family(
  edit population: List<List<Int>>,
  blocks: [List<Statement>],
  generation: Int,
  launched_on: Int,
) {
  var life = Life { clock: launched_on + 1 }
  life.follow(blocks[generation])
  for frame in launched_on..(life.vanished_on else horizon + 1) {
    population[frame][generation] += 1
  }

  for frame in life.launches { add_family(edit population, blocks, generation + 1, frame) }
}

test "populations match a model of each projectile's life" (
  boss: List<Statement>,
  shell: List<Statement>,
) {
  var expected = List.filled(horizon + 1, List.filled(3, 0))
  add_family(edit expected, [boss, shell, []], 0, 0)

  fight = fight_of(
    "pattern main {written(boss, "shell")} pattern shell {written(shell, "spark")} pattern spark \{}"
  )
  for frame, world in frames_to(horizon, fight) {
    counts = List.filled_by(3, pattern => world.projectiles.count(each => each.pattern == pattern))
    expect counts == expected[frame]
  }
}

const every_feature = `
  pattern main(n = scale(2, 3)) looks "B" {
    let a = -1.5  # a comment
    forever {
      repeat n as i { launch shot(x: x + i, speed: 9 / n, size: abs(a), k: random(0, 2)) }
      if not a < 0 and age % 2 == 1 { vanish } else if a or 0 { set a = sin(a) * 3 }
      wait 1
    }
  }
  pattern shot(n, k) { turn to aim over n accelerate k over 2 }
  `

test "a damaged script is refused or runs, and never panics" {
  run_briefly(every_feature)
  for at in 0..every_feature.size {
    for damage in ["", "-", "0", "9", "(", "}", "é", "\""] {
      source = "{every_feature[..at]}{damage}{every_feature[at + 1..]}"
      run_briefly(source) catch e {
        match e {
          scan.ParseError(mistake) => expect mistake.offset <= source.size
          Fault(fault) => expect fault.at < source.size
        }
      }
    }
  }
}

fn run_briefly(source: Str) { _ = run_to(4, fight_of(source), Point { x: 0, y: 0 }) }

test "the largest numbers give a result or a fault, and never a panic" {
  huge = each("1000000000", "-1000000000", "0.001")
  body = each(
    "wait {huge}",
    "turn {huge} over 1000000000 turn to {huge} over 2",
    "accelerate to {huge} accelerate to -{huge} over 2",
    "launch main(x: {huge}, heading: {huge}) launch main(speed: {huge}, size: {huge})",
    "turn to aim launch main(x: {huge}, y: {huge}, speed: {huge}, size: 1000000000)",
    "turn sin({huge}) + cos({huge}) + floor({huge}) % {huge} turn random(-abs({huge}), abs({huge}))",
  )
  run_briefly("pattern main \{ {body} }") catch Fault(fault) {
    expect huge == "-1000000000" and fault.problem is :negative_frames | :negative_size
      or huge == "1000000000" and fault.problem is :out_of_range
  }
}
