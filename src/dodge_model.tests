// Compares the whole search with a plain model.
import random
import ./dodge { dodge }
import ./geometry { Point }
import ./helpers {
  ambush, barrage, barrage_frames, fight_of, frames_to, model_passes_within, usual_goal,
}
import ./replay { Player }
import ./route_file
import ./search { Goal }
import ./world { Fight, World }

// The offsets along one axis on each frame of the quickest even move that isn't too fast.
fn model_stride(step: Int, axes: Int, speed: Int) -> List<Int> {
  var duration = 1
  while axes * step.ceil_div(duration).pow(2) > speed * speed { duration += 1 }
  List.filled_by(duration, i => step * (i + 1) / duration)
}

fn model_is_safe(world: World, x: Int, y: Int, size: Int) -> Bool {
  world.projectiles.all(each => {
    (each.position.x - x).pow(2) + (each.position.y - y).pow(2) > (each.size + size).pow(2)
  })
}

// A projectile on one frame, and how far it goes by the next, whether or not it's then in play.
data Flight { x: Int, y: Int, dx: Int, dy: Int, size: Int }

// In these fights, nothing vanishes or changes its course.
fn model_flights(world: World) -> List<Flight> {
  world.projectiles.map(each => Flight {
    x: each.position.x,
    y: each.position.y,
    dx: geometry.times_sine(each.speed, each.heading),
    dy: -geometry.times_cosine(each.speed, each.heading),
    size: each.size,
  })
}

fn model_is_clear(flights: [Flight], player: Flight) -> Bool {
  flights.all(each => {
    (x, y) = (each.x - player.x, each.y - player.y)
    not model_passes_within(each.size + player.size, x, y, each.dx - player.dx, each.dy - player.dy)
  })
}

// `last_alive` is -1 if the player is hit at the start. `least_moving` is for the routes that end
// on a point of the grid.
data Prediction { last_alive: Int, least_moving: Int? }

// Tries the goal's grid and then each multiple of it, until one survives.
fn predict(fight: Fight, goal: Goal) -> Prediction {
  worlds = frames_to(goal.frames, fight)
  if not model_is_safe(worlds[0], goal.start.x, goal.start.y, goal.player.size) {
    return Prediction { last_alive: -1, least_moving: none }
  }

  flights = worlds.map(model_flights)
  var last_alive = 0
  for spacing in goal.spacing..=240 {
    if spacing % goal.spacing != 0 { continue }
    prediction = predict_on_grid(worlds, flights, goal, spacing * 1000)
    if prediction.last_alive == goal.frames { return prediction }
    last_alive = max(last_alive, prediction.last_alive)
  }

  Prediction { last_alive, least_moving: none }
}

// Tries every move, from every point and frame that can be reached.
fn predict_on_grid(worlds: [World], flights: [List<Flight>], goal: Goal, step: Int) -> Prediction {
  frames = goal.frames
  strides = List.filled_by(3, axes => model_stride(step, axes, goal.player.speed))
  var reached = List.filled(frames + 1, Map<(Int, Int), Int>()), last_alive = 0
  reached[0][(goal.start.x, goal.start.y)] = 0
  for frame in 0..frames {
    for (x, y), moving in copy reached[frame] {
      for direction in 0..9 {
        (dx, dy) = (direction % 3 - 1, direction / 3 - 1)
        end = (x + dx * step, y + dy * step)
        if not (0 <= end.0 <= 240_000 and 0 <= end.1 <= 240_000) { continue }

        axes = dx.abs() + dy.abs()
        stride = strides[axes]
        for i, offset in stride {
          now = frame + i + 1
          if now > frames { break }
          if not model_is_safe(worlds[now], x + dx * offset, y + dy * offset, goal.player.size) {
            break
          }

          before = if i == 0 { 0 } else { stride[i - 1] }
          player = Flight {
            x: x + dx * before,
            y: y + dy * before,
            dx: dx * (offset - before),
            dy: dy * (offset - before),
            size: goal.player.size,
          }

          if not model_is_clear(flights[now - 1], player) { break }

          last_alive = max(last_alive, now)
          if i + 1 < stride.size { continue }
          total = moving + if axes == 0 { 0 } else { stride.size }
          edit best = reached[now].get_or_insert(end, total)
          best = min(best, total)
        }
      }
    }
  }

  Prediction { last_alive, least_moving: reached[frames].values().min() }
}

// How many of the compared searches ended in each way. They have to be varied to mean much.
data Tally { trapped: Int = 0, moved: Int = 0, unfinished: Int = 0 }

fn Tally.compare(edit self, fight: Fight, goal: Goal) {
  prediction = predict(fight, goal)
  match dodge(fight, goal, _ => {}) {
    :trapped(frame) => {
      expect frame == prediction.last_alive + 1 and frame <= goal.frames
      @trapped += 1
    }
    :found(text) => {
      expect prediction.last_alive == goal.frames
      path = route_file.parse(text).route
      moving =
        List.filled_by(goal.frames, i => Int(path.position_on(i) != path.position_on(i + 1))).sum()
      if prediction.least_moving is some(least) { expect moving == least } else { @unfinished += 1 }

      if moving > 0 { @moved += 1 }
    }
  }
}

test "the search finds a route exactly when the model does, and moves as little" {
  var tally = Tally {}
  for seed in 0..1500 {
    var rng = random.new(seed)
    fight = barrage(edit rng)
    goal = Goal {
      player: Player { speed: rng.between(5000, 50_000), size: rng.between(0, 8000) },
      start: Point { x: rng.between(0, 240) * 1000, y: rng.between(0, 240_000) },
      frames: barrage_frames,
      spacing: rng.between(25, 80),
    }

    tally.compare(fight, goal)
  }

  expect tally.trapped > 100 and tally.moved > 50 and tally.unfinished > 0
}

test "the search matches the model with the usual grid and speed, and small sparks" {
  set_time_limit(120s)
  var tally = Tally {}
  for seed in 0..2000 {
    var rng = random.new(seed)
    goal = Goal { ..usual_goal, frames: rng.between(5, 45) }
    tally.compare(ambush(edit rng, goal.start), goal)
  }

  expect tally.trapped > 200 and tally.moved > 200 and tally.unfinished > 0
}

test "the search matches the model with other fine grids and low speeds, beside the edges" {
  set_time_limit(120s)
  var tally = Tally {}
  for seed in 0..1000 {
    var rng = random.new(seed)
    goal = Goal {
      player: Player { speed: rng.between(300, 4000), size: rng.between(0, 2000) },
      start: Point {
        x: rng.below(2) * 220_000 + rng.between(0, 20_000),
        y: rng.below(2) * 220_000 + rng.between(0, 20) * 1000,
      },
      frames: rng.between(5, 30),
      spacing: rng.between(1, 24),
    }

    tally.compare(ambush(edit rng, goal.start), goal)
  }

  expect tally.trapped > 200 and tally.moved > 200 and tally.unfinished > 0
}

// The player has to cross the field to the gap in each falling wall.
test "the search matches the model for all 600 frames of a usual search" {
  set_time_limit(120s)
  fight = fight_of(`
    pattern main {
      forever {
        let gap = random(40, 200)
        repeat 41 as i { if abs(6 * i - gap) > 5 { launch spark(x: 6 * i, y: 0, speed: 3) } }
        wait 90
      }
    }
    pattern spark {}
    `)
  var tally = Tally {}
  tally.compare(fight, usual_goal)
  expect tally.moved == 1
}
