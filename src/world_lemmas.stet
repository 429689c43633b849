// Why a fight that runs with no seed goes the same way with any.
part of world

spec fn World.without_seed(self) -> World { World { ..self, rng: none } }

// On each frame that both runs finish, they have the same projectiles, tracks and lost launch.
pub proof fn seed_is_ignored(fight: Fight, frame: Frames) {
  spec unseeded = Fight { ..fight, seed: none }
  claim if unseeded.unaimed_on(frame) is some(common) and fight.unaimed_on(frame) is some(world) {
    identical(world.without_seed(), common)
  }

  if frame == 0 {
    first_ignores_seed(fight)
  } else {
    seed_is_ignored(fight, frame - 1)
    if fight.unaimed_on(frame - 1) is some(before) { next_ignores_seed(before, fight) }
  }
}

proof fn first_ignores_seed(fight: Fight) {
  claim if World.new(Fight { ..fight, seed: none }, none) returns common
      and World.new(fight, none) returns world {
    identical(world.without_seed(), common)
  }

  (script, rng) = (fight.script, fight.seed.map(seed => random.new(seed)))
  prove every origin: Context { projectile.launches_alike(script, script.boss, origin, rng) } by {
    projectile.launch_ignores_seed(script, script.boss, origin, rng)
  }
}

proof fn next_ignores_seed(world: World, fight: Fight) {
  claim if world.without_seed().next(Fight { ..fight, seed: none }, none) returns common
      and world.next(fight, none) returns after {
    identical(after.without_seed(), common)
  }

  if world.next(fight, none) returns _ {
    now = Conditions {
      frame: world.frame + 1,
      difficulty: fight.difficulty,
      seed: fight.seed,
      player: none,
    }

    round_ignores_seed(world, world.projectiles.size, fight.script, now)
  }
}

proof fn round_ignores_seed(world: World, count: Int, script: Script, now: Conditions) {
  claim if world.without_seed().round_of(count, script, now.without_seed()) is some(common)
      and world.round_of(count, script, now) is some(round) {
    identical(Round { ..round, rng: none }, common)
  }

  if count > 0 {
    round_ignores_seed(world, count - 1, script, now)
    if world.without_seed().round_of(count, script, now.without_seed()) is not none
        and world.round_of(count, script, now) is not none
        and world.round_of(count - 1, script, now) is some(earlier) {
      quota = max(1_000_000 - world.projectiles.size - earlier.children.size, 0)
      last = world.projectiles[count - 1]
      projectile.act_ignores_seed(last, script, now, quota, earlier.rng, earlier.first_loss)
    }
  }
}
