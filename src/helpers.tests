import ./compiler
import ./world { Fight }

pub fn fight_of(source: Str, seed: Int = 1) -> Fight {
  Fight { script: compiler.compile(source), difficulty: 500, seed }
}

// A fight in which the boss runs these statements, and a `spark` flies straight.
pub fn boss_doing(body: Str) -> Fight { fight_of("pattern main \{ {body} } pattern spark \{}") }
