// All the projectiles, from one frame to the next.
import random { Rng }
import ./expression { Context }
import ./geometry { Point }
import ./number { Frames, Number }
import ./projectile { Conditions, Fault, Projectile }
import ./script { Script }

// All that decides how a fight goes, apart from where the player is.
pub data Fight { script: Script, difficulty: Number, seed: Int }

pub type World {
  pub readonly frame: Frames,
  pub readonly projectiles: List<Projectile>,  // in the order that they were launched
  pub readonly launched: Int,                  // how many there have ever been
  rng: Rng,
}
  // A projectile acts once on each frame after the one that launched it, and never on that one.
  claim every each in @projectiles { each.age == @frame - each.launched_on }

// Returns frame 0, on which the boss has been launched and hasn't yet acted.
pub fn World.new(fight: Fight, player: Point?) -> World uses nothing {
  claim if succeeds { result.frame == 0 }

  origin = Context {
    variables: [],
    difficulty: fight.difficulty,
    frame: 0,
    age: 0,
    position: Point { x: 120 * number.one, y: 60 * number.one },
    heading: geometry.half_turn,
    speed: 0,
    size: 2 * number.one,
    player,
  }

  var rng = random.new(fight.seed)
  launched = projectile.launch(fight.script, fight.script.boss, origin, edit rng) catch problem {
    fail Fault { problem, at: fight.script.boss.at, frame: 0 }
  }

  boss = launched else panic("the boss starts on the field")
  World { frame: 0, projectiles: [boss], launched: 1, rng }
}

// Returns the next frame. `player` is where `aim` points, and if it's none, aiming is a fault.
pub fn World.next(take self, fight: Fight, player: Point?) -> World uses nothing {
  claim if succeeds { result.frame == old @frame + 1 }

  now = Conditions { frame: @frame + 1, difficulty: fight.difficulty, player }
  launched_before = @launched
  var rng = @rng, projectiles = take @projectiles, children = List<Projectile>()
  for edit each in projectiles { children.append(each.act(fight.script, now, edit rng)) }

  launched = launched_before + children.size
  projectiles.retain(each => not each.is_gone)
  projectiles.append(children)
  World { frame: now.frame, projectiles, launched, rng }
}
