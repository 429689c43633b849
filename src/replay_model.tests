// Compares `replay` with a plain model of projectiles that fly straight.
import random
import server/scenarios
import ./geometry { Point }
import ./helpers { model_passes_within }
import ./main { sparks }
import ./number

// A projectile that flies straight, from its launch until it vanishes.
data Shot { start: Point, heading: Int, speed: Int, size: Int, launched_on: Int, vanishes_on: Int }

fn Shot.position_on(self, frame: Int) -> Point {
  Point {
    x: @start.x + (frame - @launched_on) * geometry.times_sine(@speed, @heading),
    y: @start.y - (frame - @launched_on) * geometry.times_cosine(@speed, @heading),
  }
}

fn Shot.is_alive_on(self, frame: Int) -> Bool {
  Point { x, y } = @position_on(frame)
  @launched_on <= frame < @vanishes_on and -60_000 <= min(x, y) and max(x, y) <= 300_000
}

fn any_point(edit rng: random.Rng) -> Point {
  Point { x: rng.between(100_000, 140_000), y: rng.between(180_000, 220_000) }
}

// The shots have to be in the order of their launches. Each has a pattern of its own.
fn script_of(shots: [Shot]) -> Text {
  var boss = "", patterns = ""
  for i, shot in shots {
    boss.add("wait {shot.launched_on} - frame launch p{i}(x: {number.text(shot.start.x)}, ")
    boss.add("y: {number.text(shot.start.y)}, heading: {number.text(shot.heading)}, ")
    boss.add("speed: {number.text(shot.speed)}, size: {number.text(shot.size)})\n")
    patterns.add("pattern p{i} \{ wait {shot.vanishes_on} - frame vanish }\n")
  }

  "pattern main \{ {boss} } {patterns}"
}

// The verdict for a player of speed 40 and radius 1, who is at `path[frame]` on each frame.
fn model_verdict(shots: [Shot], path: [Point]) -> Text {
  for frame in 1..path.size {
    (from, to) = (path[frame - 1], path[frame])
    failed = "failed on frame {frame}: the player at {to}"
    if not from.is_within(40_000, to) { return "{failed} moved faster than their speed" }

    for i, shot in shots {
      here = shot.position_on(frame)
      if shot.is_alive_on(frame) and here.is_within(shot.size + 1000, to) {
        return "{failed} was hit by p{i} at {here}"
      }
    }

    for i, shot in shots {
      if not shot.is_alive_on(frame - 1) or frame == shot.vanishes_on { continue }
      (before, after) = (shot.position_on(frame - 1), shot.position_on(frame))
      (x, y) = (before.x - from.x, before.y - from.y)
      if model_passes_within(shot.size + 1000, x, y, after.x - to.x - x, after.y - to.y - y) {
        return "{failed} was hit by p{i} between frames {frame - 1} and {frame}"
      }
    }
  }

  "survived to frame {path.size - 1}"
}

test "replay's verdict matches a model, for shots that come, cross, vanish and leave"
    with scenarios {
  set_time_limit(120s)
  var verdicts = List<Text>()
  for seed in 0..600 {
    var rng = random.new(seed)
    path = List.filled_by(7, _ => any_point(edit rng))
    shots = List.filled_by(rng.between(3, 12), i => Shot {
      start: any_point(edit rng),
      heading: rng.below(360_000),
      speed: rng.below(if rng.below(2) == 0 { 20_000 } else { 600_000 }),
      size: rng.below(5000),
      launched_on: 1 + i / 3,
      vanishes_on: 1 + i / 3 + rng.between(1, 4),
    })

    route = List.filled_by(path.size, frame => "frame {frame} at {path[frame]}\n").join("")
    result = sparks("replay fight route --speed 40 --show counts", script_of(shots), route)
    verdict = model_verdict(shots, path)
    expect result.stdout.lines().last() == verdict
    verdicts.push(verdict)
  }

  for ending in ["survived", "faster", "between"] {
    expect 50 < verdicts.count(verdict => verdict.contains(ending)) < 300
  }
}
