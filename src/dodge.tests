// Compares the whole search with a plain model, on small fights with large, fast projectiles.
import random
import ./geometry { Point }
import ./helpers { boss_doing }
import ./replay { Player }
import ./world { World }

const frames = 14

// Builds a fight from a seed, since generated numbers lean toward values that would miss the
// player.
fn barrage(edit rng: random.Rng) -> Fight {
  var body = ""
  for _ in 0..rng.between(1, frames) {
    body.add(`repeat random(0, 4) { launch spark(x: random(-20, 260), y: random(-20, 260), `)
    body.add(`heading: random(0, 360), speed: random(0, 25), size: random(5, 60)) } wait 1 `)
  }

  Fight { ..boss_doing(body), seed: rng.below(1_000_000) }
}

// The offsets along one axis on each frame of the quickest even move that isn't too fast.
fn model_stride(step: Int, axes: Int, speed: Int) -> List<Int> {
  var duration = 1
  while axes * step.ceil_div(duration).pow(2) > speed * speed { duration += 1 }
  List.filled_by(duration, i => step * (i + 1) / duration)
}

fn model_is_safe(world: World, x: Int, y: Int, size: Int) -> Bool {
  world.projectiles.all(each => {
    (each.position.x - x).pow(2) + (each.position.y - y).pow(2) > (each.size + size).pow(2)
  })
}

// `last_alive` is -1 if the player is hit at the start. `least_moving` is for the routes that end
// on a point of the grid.
data Prediction { last_alive: Int, least_moving: Int? }

// Tries every move, from every point and frame that can be reached.
fn predict(fight: Fight, goal: Goal) -> Prediction {
  var worlds: List<World> = [World.new(fight, none)]
  for frame in 0..frames { worlds.push(worlds[frame].next(fight, none)) }
  if not model_is_safe(worlds[0], goal.start.x, goal.start.y, goal.player.size) {
    return Prediction { last_alive: -1, least_moving: none }
  }

  step = goal.spacing * 1000
  var reached = List.filled(frames + 1, Map<(Int, Int), Int>()), last_alive = 0
  reached[0][(goal.start.x, goal.start.y)] = 0
  for frame in 0..frames {
    for (x, y), moving in copy reached[frame] {
      for direction in 0..9 {
        (dx, dy) = (direction % 3 - 1, direction / 3 - 1)
        end = (x + dx * step, y + dy * step)
        if not (0 <= end.0 <= 240_000 and 0 <= end.1 <= 240_000) { continue }

        axes = dx.abs() + dy.abs()
        stride = model_stride(step, axes, goal.player.speed)
        for i, offset in stride {
          now = frame + i + 1
          if now > frames { break }
          if not model_is_safe(worlds[now], x + dx * offset, y + dy * offset, goal.player.size) {
            break
          }

          last_alive = max(last_alive, now)
          if i + 1 < stride.size { continue }
          total = moving + if axes == 0 { 0 } else { stride.size }
          edit best = reached[now].get_or_insert(end, total)
          best = min(best, total)
        }
      }
    }
  }

  Prediction { last_alive, least_moving: reached[frames].values().min() }
}

test "the search finds a route exactly when the model does, and moves as little" {
  var trapped = 0, moved = 0, unfinished = 0
  for seed in 0..1500 {
    var rng = random.new(seed)
    fight = barrage(edit rng)
    goal = Goal {
      player: Player { speed: rng.between(5000, 50_000), size: rng.between(0, 8000) },
      start: Point { x: rng.between(0, 240) * 1000, y: rng.between(0, 240_000) },
      frames,
      spacing: rng.between(25, 80),
    }

    prediction = predict(fight, goal)
    match dodge(fight, goal) {
      :trapped(frame) => {
        expect frame == prediction.last_alive + 1
        trapped += 1
      }
      :shown(text) => {
        expect prediction.last_alive == frames
        path = route.parse(text)
        moving =
          List.filled_by(frames, i => Int(path.position_on(i) != path.position_on(i + 1))).sum()
        if prediction.least_moving is some(least) {
          expect moving == least
        } else {
          unfinished += 1
        }

        if moving > 0 { moved += 1 }
      }
    }
  }

  // The fights have to be varied for the comparison to mean much.
  expect trapped > 100 and moved > 50 and unfinished > 0
}
