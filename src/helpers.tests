import ./compiler
import ./geometry { Point }
import ./world { Fight }

pub fn fight_of(source: Str, seed: Int? = 1) -> Fight {
  Fight { script: compiler.compile(source), difficulty: 500, seed }
}

// A fight in which the boss runs these statements, and a `spark` flies straight.
pub fn boss_doing(body: Str) -> Fight { fight_of("pattern main \{ {body} } pattern spark \{}") }

// A player at the usual start has to run at full speed from the first frame to escape this.
pub const blast = `pattern main { wait 5 launch ball(x: 121, y: 211, size: 11) } pattern ball {}`

// A point within 60 pixels of the field. Most generated Points are much further away.
pub data Nearby { x: NearbyCoordinate, y: NearbyCoordinate }
pub type NearbyCoordinate = Int where -60_000 <= it <= 300_000

pub fn Nearby.point(self) -> Point { Point { x: @x, y: @y } }

// Whether a center that goes evenly from x,y by dx,dy is ever within `reach` of 0,0. Its squared
// distance less the squared reach is a t² + b t + c, so this asks if that gets to 0 for t in 0
// to 1.
pub fn model_passes_within(reach: Int, x: Int, y: Int, dx: Int, dy: Int) -> Bool {
  (a, b, c) = (dx * dx + dy * dy, 2 * (x * dx + y * dy), x * x + y * y - reach * reach)
  c <= 0 or a + b + c <= 0 or 0 < -b < 2 * a and i128(b) * b >= i128(a) * c * 4
}
