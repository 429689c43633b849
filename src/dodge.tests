// Compares the whole search with a plain model.
import random
import ./geometry { Point }
import ./helpers { boss_doing, fight_of, model_passes_within }
import ./replay { Player }

const barrage_frames = 14

// Builds a fight from a seed, since generated numbers lean toward values that would miss the
// player.
fn barrage(edit rng: random.Rng) -> Fight {
  var body = ""
  for _ in 0..rng.between(1, barrage_frames) {
    body.add(`repeat random(0, 4) { launch spark(x: random(-20, 260), y: random(-20, 260), `)
    body.add(`heading: random(0, 360), speed: random(0, 25), size: random(5, 60)) } wait 1 `)
  }

  Fight { ..boss_doing(body), seed: rng.below(1_000_000) }
}

// The offsets along one axis on each frame of the quickest even move that isn't too fast.
fn model_stride(step: Int, axes: Int, speed: Int) -> List<Int> {
  var duration = 1
  while axes * step.ceil_div(duration).pow(2) > speed * speed { duration += 1 }
  List.filled_by(duration, i => step * (i + 1) / duration)
}

fn model_is_safe(world: World, x: Int, y: Int, size: Int) -> Bool {
  world.projectiles.all(each => {
    (each.position.x - x).pow(2) + (each.position.y - y).pow(2) > (each.size + size).pow(2)
  })
}

// A projectile on one frame, and how far it goes by the next, whether or not it's then in play.
data Flight { x: Int, y: Int, dx: Int, dy: Int, size: Int }

// In these fights, nothing vanishes or changes its course.
fn model_flights(world: World) -> List<Flight> {
  world.projectiles.map(each => Flight {
    x: each.position.x,
    y: each.position.y,
    dx: geometry.times_sine(each.speed, each.heading),
    dy: -geometry.times_cosine(each.speed, each.heading),
    size: each.size,
  })
}

fn model_is_clear(flights: [Flight], player: Flight) -> Bool {
  flights.all(each => {
    (x, y) = (each.x - player.x, each.y - player.y)
    not model_passes_within(each.size + player.size, x, y, each.dx - player.dx, each.dy - player.dy)
  })
}

// `last_alive` is -1 if the player is hit at the start. `least_moving` is for the routes that end
// on a point of the grid.
data Prediction { last_alive: Int, least_moving: Int? }

// Tries the goal's grid and then each multiple of it, until one survives.
fn predict(fight: Fight, goal: Goal) -> Prediction {
  var worlds: List<World> = [World.new(fight, none)]
  for frame in 0..goal.frames { worlds.push(worlds[frame].next(fight, none)) }
  if not model_is_safe(worlds[0], goal.start.x, goal.start.y, goal.player.size) {
    return Prediction { last_alive: -1, least_moving: none }
  }

  flights = worlds.map(model_flights)
  var last_alive = 0
  for spacing in goal.spacing..=240 {
    if spacing % goal.spacing != 0 { continue }
    prediction = predict_on_grid(worlds, flights, goal, spacing * 1000)
    if prediction.last_alive == goal.frames { return prediction }
    last_alive = max(last_alive, prediction.last_alive)
  }

  Prediction { last_alive, least_moving: none }
}

// Tries every move, from every point and frame that can be reached.
fn predict_on_grid(worlds: [World], flights: [List<Flight>], goal: Goal, step: Int) -> Prediction {
  frames = goal.frames
  strides = List.filled_by(3, axes => model_stride(step, axes, goal.player.speed))
  var reached = List.filled(frames + 1, Map<(Int, Int), Int>()), last_alive = 0
  reached[0][(goal.start.x, goal.start.y)] = 0
  for frame in 0..frames {
    for (x, y), moving in copy reached[frame] {
      for direction in 0..9 {
        (dx, dy) = (direction % 3 - 1, direction / 3 - 1)
        end = (x + dx * step, y + dy * step)
        if not (0 <= end.0 <= 240_000 and 0 <= end.1 <= 240_000) { continue }

        axes = dx.abs() + dy.abs()
        stride = strides[axes]
        for i, offset in stride {
          now = frame + i + 1
          if now > frames { break }
          if not model_is_safe(worlds[now], x + dx * offset, y + dy * offset, goal.player.size) {
            break
          }

          before = if i == 0 { 0 } else { stride[i - 1] }
          player = Flight {
            x: x + dx * before,
            y: y + dy * before,
            dx: dx * (offset - before),
            dy: dy * (offset - before),
            size: goal.player.size,
          }

          if not model_is_clear(flights[now - 1], player) { break }

          last_alive = max(last_alive, now)
          if i + 1 < stride.size { continue }
          total = moving + if axes == 0 { 0 } else { stride.size }
          edit best = reached[now].get_or_insert(end, total)
          best = min(best, total)
        }
      }
    }
  }

  Prediction { last_alive, least_moving: reached[frames].values().min() }
}

// How many of the compared searches ended in each way. They have to be varied to mean much.
data Tally { trapped: Int = 0, moved: Int = 0, unfinished: Int = 0 }

fn Tally.compare(edit self, fight: Fight, goal: Goal) {
  prediction = predict(fight, goal)
  match dodge(fight, goal, _ => {}) {
    :trapped(frame) => {
      expect frame == prediction.last_alive + 1 and frame <= goal.frames
      @trapped += 1
    }
    :shown(text) => {
      expect prediction.last_alive == goal.frames
      path = route_file.parse(text).route
      moving =
        List.filled_by(goal.frames, i => Int(path.position_on(i) != path.position_on(i + 1))).sum()
      if prediction.least_moving is some(least) { expect moving == least } else { @unfinished += 1 }

      if moving > 0 { @moved += 1 }
    }
  }
}

test "the search finds a route exactly when the model does, and moves as little" {
  var tally = Tally {}
  for seed in 0..1500 {
    var rng = random.new(seed)
    fight = barrage(edit rng)
    goal = Goal {
      player: Player { speed: rng.between(5000, 50_000), size: rng.between(0, 8000) },
      start: Point { x: rng.between(0, 240) * 1000, y: rng.between(0, 240_000) },
      frames: barrage_frames,
      spacing: rng.between(25, 80),
    }

    tally.compare(fight, goal)
  }

  expect tally.trapped > 100 and tally.moved > 50 and tally.unfinished > 0
}

// What `dodge` searches for if it's given no options.
const usual = Goal {
  player: Player { speed: 2000, size: 1000 },
  start: Point { x: 120_000, y: 210_000 },
  frames: 600,
  spacing: 6,
}

// Ragged rings of small sparks close in on a point, so the player has to find a gap in each.
fn ambush(edit rng: random.Rng, center: Point) -> Fight {
  spark = "x: {number.text(center.x)} - 20 * sin(a), y: {number.text(center.y)} + 20 * cos(a), "
    + "heading: a, speed: pace, size: random(1, 3)"
  ring = "repeat n as i \{ let a = 360 * i / n + random(0, 5) launch spark({spark}) }"
  body = "let n = {rng.between(4, 24)} let pace = random(0.5, 2) repeat 2 \{ {ring} wait 8 }"
  Fight { ..boss_doing(body), seed: rng.below(1_000_000) }
}

test "the search matches the model with the usual grid and speed, and small sparks" {
  set_time_limit(120s)
  var tally = Tally {}
  for seed in 0..2000 {
    var rng = random.new(seed)
    goal = Goal { ..usual, frames: rng.between(5, 45) }
    tally.compare(ambush(edit rng, goal.start), goal)
  }

  expect tally.trapped > 200 and tally.moved > 200 and tally.unfinished > 0
}

test "the search matches the model with other fine grids and low speeds, beside the edges" {
  set_time_limit(120s)
  var tally = Tally {}
  for seed in 0..1000 {
    var rng = random.new(seed)
    goal = Goal {
      player: Player { speed: rng.between(300, 4000), size: rng.between(0, 2000) },
      start: Point {
        x: rng.below(2) * 220_000 + rng.between(0, 20_000),
        y: rng.below(2) * 220_000 + rng.between(0, 20) * 1000,
      },
      frames: rng.between(5, 30),
      spacing: rng.between(1, 24),
    }

    tally.compare(ambush(edit rng, goal.start), goal)
  }

  expect tally.trapped > 200 and tally.moved > 200 and tally.unfinished > 0
}

// The player has to cross the field to the gap in each falling wall.
test "the search matches the model for all 600 frames of a usual search" {
  set_time_limit(120s)
  fight = fight_of(`
    pattern main {
      forever {
        let gap = random(40, 200)
        repeat 41 as i { if abs(6 * i - gap) > 5 { launch spark(x: 6 * i, y: 0, speed: 3) } }
        wait 90
      }
    }
    pattern spark {}
    `)
  var tally = Tally {}
  tally.compare(fight, usual)
  expect tally.moved == 1
}

// Returns the last frame that `dodge` keeps the player alive on.
fn last_survived(fight: Fight, goal: Goal) -> Int {
  match dodge(fight, goal, _ => {}) {
    :shown(_) => goal.frames
    :trapped(frame) => frame - 1
  }
}

// This uses no model, so it doesn't share the search's idea of a move.
test "a grid keeps the player alive as long as any coarser grid whose points it has" {
  set_time_limit(120s)
  var escapes = 0
  for seed in 0..500 {
    var rng = random.new(seed)
    fine = Goal {
      ..usual,
      player: Player { speed: rng.between(500, 9000), size: 1000 },
      frames: rng.between(15, 30),
      spacing: rng.between(1, 8),
    }

    coarse = Goal { ..fine, spacing: fine.spacing * rng.between(2, 8) }
    fight = ambush(edit rng, fine.start)
    expected = last_survived(fight, coarse)
    expect last_survived(fight, fine) >= expected
    if expected == fine.frames { escapes += 1 }
  }

  expect 50 < escapes < 450  // Both endings have to be common.
}

fn larger_by(pixels: Int, goal: Goal) -> Goal {
  Goal { ..goal, player: Player { ..goal.player, size: goal.player.size + 1000 * pixels } }
}

// This asks `dodge` about every size, so it doesn't suppose that a smaller player does better.
test "the room is the most pixels that dodge has a route for, and that route is shown" {
  set_time_limit(120s)
  var rooms = Set<Int>()
  for seed in 0..300 {
    var rng = random.new(seed)
    fight = barrage(edit rng)
    goal = Goal {
      player: Player { speed: rng.between(2000, 20_000), size: rng.between(0, 8000) },
      start: Point { x: rng.between(0, 240_000), y: rng.between(0, 240_000) },
      frames: barrage_frames,
      spacing: rng.between(25, 80),
    }

    answers = List.filled_by(21, pixels => dodge(fight, larger_by(pixels, goal), _ => {}))
    found = roomiest(fight, goal, _ => {})
    if answers[0] is :trapped(frame) {
      expect found == :trapped(frame)
      continue
    }

    pixels = answers.find_last_where(answer => answer is :shown(_)) else panic("0 has a route")
    tightest = if answers.get(pixels + 1) is some(:trapped(frame)) { some(frame) } else { none }
    :shown(text, spare) = found else panic("dodge has a route")
    expect spare == Room { pixels, tightest }
    expect answers[0] is :shown(own) and text.lines()[..2] == own.lines()[..2]
    expect answers[pixels] is :shown(widest) and text.lines()[3..] == widest.lines()[2..]
    rooms.add(pixels)
  }

  expect rooms.size == 21
}
