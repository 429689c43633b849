// All the projectiles, from one frame to the next.
part world_lemmas

import random { Rng }
import ./expression { Context, Expression }
import ./geometry { Point }
import ./number { Frames, Number }
import ./projectile { Conditions, Fault, Loss, Projectile }
import ./script { Script }
import ./track { Track }

// This counts those that were alive when a frame began, and those launched since.
const max_projectiles = 1_000_000

// All that decides how a fight goes, apart from where the player is. If there's no seed, drawing a
// random number or choosing among variants is a fault.
pub data Fight { script: Script, difficulty: Number, seed: Int? }

pub type World {
  pub readonly frame: Frames,
  pub readonly projectiles: List<Projectile>,  // in the order that they were launched
  pub readonly tracks: List<Track>,            // since the frame before, in that order too
  pub readonly launched: Int,                  // how many there have ever been
  pub readonly first_loss: Loss? = none,       // on this frame or any before
  rng: Rng?,
}
  // A projectile acts once on each frame after the one that launched it, and never on that one.
  claim every each in @projectiles { each.age == @frame - each.launched_on }
  claim every each in @projectiles {
    if each.launched_on == @frame { each.is_new_on(@frame) }
  }

  // No script can multiply its projectiles without end.
  claim @projectiles.size <= 1_000_000

// Returns frame 0, on which the boss has been launched and hasn't yet acted.
pub fn World.new(fight: Fight, player: Point?) -> World uses nothing {
  claim if succeeds { result.frame == 0 }
  claim if succeeds { result.projectiles is [only] and only.is_new_on(0) }
  claim if succeeds {
    result.tracks == result.projectiles.map(each => track_of(each, none))
  }

  claim if World.new(fight, none) returns alone { succeeds and identical(result, alone) }
  claim before Expression.evaluate(_, context, _) { context.seed == fight.seed }

  origin = Context {
    variables: [],
    difficulty: fight.difficulty,
    seed: fight.seed,
    frame: 0,
    age: 0,
    position: Point { x: 120 * number.one, y: 60 * number.one },
    heading: geometry.half_turn,
    speed: 0,
    size: 2 * number.one,
    player,
  }

  var rng = fight.seed.map(seed => random.new(seed))
  launched = projectile.launch(fight.script, fight.script.boss, origin, edit rng) catch problem {
    fail Fault { problem, at: fight.script.boss.at, frame: 0, first_loss: none }
  }

  boss = launched else panic("the boss starts on the field")
  World { frame: 0, projectiles: [boss], tracks: [boss.track_from(none)], launched: 1, rng }
}

spec fn track_of(each: Projectile, from: Point?) -> Track {
  Track { pattern: each.pattern, size: each.size, from, to: each.position }
}

// Some projectiles after each has acted once, in order, the moves of those that didn't vanish, and
// all the children that they launched.
spec data Round {
  actors: List<Projectile>,
  moves: List<Track>,
  children: List<Projectile>,
  rng: Rng?,
  first_loss: Loss?,
}

// The round of the oldest `count` projectiles.
spec fn World.round_of(self, count: Int, script: Script, now: Conditions) -> Round? {
  if count <= 0 {
    return Round { actors: [], moves: [], children: [], rng: @rng, first_loss: @first_loss }
  }

  last = try @projectiles.get(count - 1)
  earlier = try @round_of(count - 1, script, now)
  quota = max(1_000_000 - @projectiles.size - earlier.children.size, 0)
  (actor, children, rng, first_loss) =
    try last.after_acting(script, now, quota, earlier.rng, earlier.first_loss)
  moves = if actor.has_vanished {
    earlier.moves
  } else {
    earlier.moves + [track_of(actor, last.position)]
  }

  Round {
    actors: earlier.actors + [actor],
    moves,
    children: earlier.children + children,
    rng,
    first_loss,
  }
}

// Returns the next frame. `player` is where `aim` points, and if it's none, aiming is a fault.
pub fn World.next(take self, fight: Fight, player: Point?) -> World uses nothing {
  claim if succeeds { result.frame == old @frame + 1 }

  // The next frame has every survivor and then every child, untouched, and nothing else.
  spec conditions = Conditions {
    frame: old @frame + 1,
    difficulty: fight.difficulty,
    seed: fight.seed,
    player,
  }

  claim if succeeds {
    @round_of(@projectiles.size, fight.script, conditions) is some(round)
      and result.projectiles == round.actors.filter(each => not each.is_gone()) + round.children
      and result.launched == @launched + round.children.size
      and identical(result.rng, round.rng)
      and result.first_loss == round.first_loss
  }

  // It has the track of every move, even one that ends out of play, and then that of every child.
  claim if succeeds {
    @round_of(@projectiles.size, fight.script, conditions) is some(round)
      and result.tracks == round.moves + round.children.map(child => track_of(child, none))
  }

  // A frame that doesn't aim goes the same way wherever the player is.
  claim if (old self).next(fight, none) returns alone { succeeds and identical(result, alone) }

  now = Conditions { frame: @frame + 1, difficulty: fight.difficulty, seed: fight.seed, player }
  (alive, launched_before) = (@projectiles.size, @launched)
  var rng = @rng, projectiles = take @projectiles, children = List<Projectile>()
  var tracks = take @tracks, first_loss = @first_loss
  tracks.clear()
  for at, edit each in projectiles {
    // What's been done is the round of those before `at`, and the rest haven't been touched.
    spec so_far = Round { actors: projectiles[..at], moves: tracks, children, rng, first_loss }

    invariant (old self).round_of(at, fight.script, now) is some(round) and identical(round, so_far)
    invariant identical(projectiles[at..], (old @projectiles)[at..])
    invariant alive + children.size <= max_projectiles

    // It keeps in step with the same frame with no player.
    spec twin = World.next.given(old self, fight, none).after(at)

    invariant if (old self).next(fight, none) returns _ {
      identical((projectiles, tracks, children), (twin.projectiles, twin.tracks, twin.children))
        and identical((rng, first_loss), (twin.rng, twin.first_loss))
    }

    from = each.position
    quota = max_projectiles - alive - children.size
    children.append(each.act(fight.script, now, quota, edit rng, edit first_loss))
    if not each.has_vanished { tracks.push(each.track_from(from)) }
  }

  // The round is complete, and the next frame is put together from it.
  prove (old self).round_of(projectiles.size, fight.script, now) is some(round)
    and identical(round, Round { actors: projectiles, moves: tracks, children, rng, first_loss })
  launched = launched_before + children.size
  tracks.append(children.map(child => child.track_from(none)))
  spec actors = projectiles
  projectiles.retain(each => not each.is_gone())
  prove projectiles == actors.filter(each => not each.is_gone())
  projectiles.append(children)
  World { frame: now.frame, projectiles, tracks, launched, first_loss, rng }
}

// A frame of the fight when it's run with no player. It's none from the first fault or `aim` on.
pub spec fn Fight.unaimed_on(self, frame: Frames) -> World? {
  if frame == 0 and World.new(self, none) returns first { return first }
  if frame > 0
      and @unaimed_on(frame - 1) is some(before)
      and before.next(self, none) returns after {
    return after
  }

  none
}
