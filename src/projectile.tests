// Compares a projectile's turns and accelerations with a model that plans each change in advance.
import ./helpers { boss_doing, frames_to }

// A heading or a speed, and the values that it will have on the coming frames.
data Plan { value: Int, coming: List<Int> = [] }

fn Plan.change_by(edit self, total: Int, frames: Int) {
  start = @value
  @coming = List.filled_by(frames, i => start + total * (i + 1) / frames)
  if frames == 0 { @value += total }
}

fn Plan.tick(edit self) {
  if not @coming.is_empty() { @value = @coming.remove(0) }
}

// Returns a random turn or acceleration, and adds it to its plan.
fn any_change(edit rng: Rng, edit heading: Plan, edit speed: Plan) -> Text {
  angle = rng.between(-800_000, 800_000)
  pace = rng.between(-15_000, 15_000)
  frames = max(0, rng.between(-3, 12))
  statement = match rng.below(4) {
    0 => {
      heading.change_by(angle, frames)
      "turn {number.text(angle)}"
    }
    1 => {
      heading.change_by(180_000 - (180_000 + heading.value - angle).floor_mod(360_000), frames)
      "turn to {number.text(angle)}"
    }
    2 => {
      speed.change_by(pace, frames)
      "accelerate {number.text(pace)}"
    }
    else => {
      speed.change_by(pace - speed.value, frames)
      "accelerate to {number.text(pace)}"
    }
  }

  "{statement} over {frames}\n"
}

test "headings, speeds and positions match the model on every frame" (seed: Int) {
  var rng = random.new(seed), heading = Plan { value: 180_000 }, speed = Plan { value: 0 }
  var body = "", expected = List<(Int, Int)>()
  for _ in 0..40 {
    while rng.below(3) == 0 { body.add(any_change(edit rng, edit heading, edit speed)) }
    body.add("wait 1\n")
    heading.tick()
    speed.tick()
    expected.push((heading.value.floor_mod(360_000), speed.value))
  }

  worlds = frames_to(expected.size, boss_doing(body))
  for frame, (angle, pace) in expected {
    destination = worlds[frame].projectiles[0].position.moved(angle, pace)
    world = worlds[frame + 1]
    expect world.projectiles.is_empty() == not destination.is_in_play(2000)
    boss = world.projectiles.first() else return
    expect boss.position == destination and boss.heading == angle and boss.speed == pace
  }
}
