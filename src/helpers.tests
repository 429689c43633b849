import ./compiler
import ./geometry { Point }
import ./world { Fight }

pub fn fight_of(source: Str, seed: Int = 1) -> Fight {
  Fight { script: compiler.compile(source), difficulty: 500, seed }
}

// A fight in which the boss runs these statements, and a `spark` flies straight.
pub fn boss_doing(body: Str) -> Fight { fight_of("pattern main \{ {body} } pattern spark \{}") }

// A point within 60 pixels of the field. Most generated Points are much further away.
pub data Nearby { x: NearbyCoordinate, y: NearbyCoordinate }
pub type NearbyCoordinate = Int where -60_000 <= it <= 300_000

pub fn Nearby.point(self) -> Point { Point { x: @x, y: @y } }
