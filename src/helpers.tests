import random
import ./compiler
import ./geometry { Point }
import ./number
import ./replay { Player }
import ./search { Goal }
import ./world { Fight, World }

pub fn fight_of(source: Str, seed: Int? = 1) -> Fight {
  Fight { script: compiler.compile(source), difficulty: 500, seed }
}

// A fight in which the boss runs these statements, and a `spark` flies straight.
pub fn boss_doing(body: Str) -> Fight { fight_of("pattern main \{ {body} } pattern spark \{}") }

// Runs the fight as far as this frame. The player stands still, if there is one.
pub fn run_to(frame: Int, fight: Fight, player: Point? = none) -> World {
  var world = World.new(fight, player)
  for _ in 0..frame { world = world.next(fight, player) }
  world
}

// Returns every frame from 0 to the last, of a run with no player.
pub fn frames_to(last: Int, fight: Fight) -> List<World> {
  var worlds: List<World> = [World.new(fight, none)]
  for frame in 0..last { worlds.push(worlds[frame].next(fight, none)) }
  worlds
}

// A player at the usual start has to run at full speed from the first frame to escape this.
pub const blast = `pattern main { wait 5 launch ball(x: 121, y: 211, size: 11) } pattern ball {}`

pub const barrage_frames = 14

// Builds a fight from a seed, since generated numbers lean toward values that would miss the
// player.
pub fn barrage(edit rng: random.Rng) -> Fight {
  var body = ""
  for _ in 0..rng.between(1, barrage_frames) {
    body.add(`repeat random(0, 4) { launch spark(x: random(-20, 260), y: random(-20, 260), `)
    body.add(`heading: random(0, 360), speed: random(0, 25), size: random(5, 60)) } wait 1 `)
  }

  Fight { ..boss_doing(body), seed: rng.below(1_000_000) }
}

// What `dodge` searches for if it's given no options.
pub const usual_goal = Goal {
  player: Player { speed: 2000, size: 1000 },
  start: Point { x: 120_000, y: 210_000 },
  frames: 600,
  spacing: 6,
}

// Ragged rings of small sparks close in on a point, so the player has to find a gap in each.
pub fn ambush(edit rng: random.Rng, center: Point) -> Fight {
  spark = "x: {number.text(center.x)} - 20 * sin(a), y: {number.text(center.y)} + 20 * cos(a), "
    + "heading: a, speed: pace, size: random(1, 3)"
  ring = "repeat n as i \{ let a = 360 * i / n + random(0, 5) launch spark({spark}) }"
  body = "let n = {rng.between(4, 24)} let pace = random(0.5, 2) repeat 2 \{ {ring} wait 8 }"
  Fight { ..boss_doing(body), seed: rng.below(1_000_000) }
}

// A point within 60 pixels of the field. Most generated Points are much further away.
pub data Nearby { x: NearbyCoordinate, y: NearbyCoordinate }
pub type NearbyCoordinate = Int where -60_000 <= it <= 300_000

pub fn Nearby.point(self) -> Point { Point { x: @x, y: @y } }

// Whether a center that goes evenly from x,y by dx,dy is ever within `reach` of 0,0. Its squared
// distance less the squared reach is a t² + b t + c, so this asks if that gets to 0 for t in 0
// to 1.
pub fn model_passes_within(reach: Int, x: Int, y: Int, dx: Int, dy: Int) -> Bool {
  (a, b, c) = (dx * dx + dy * dy, 2 * (x * dx + y * dy), x * x + y * y - reach * reach)
  c <= 0 or a + b + c <= 0 or 0 < -b < 2 * a and i128(b) * b >= i128(a) * c * 4
}
