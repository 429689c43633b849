// Why a projectile that can act with no seed does the same with any, and draws nothing.
part of projectile

pub spec fn Conditions.without_seed(self) -> Conditions { Conditions { ..self, seed: none } }

pub proof fn act_ignores_seed(
  actor: Projectile,
  script: Script,
  now: Conditions,
  quota: Size,
  rng: Rng?,
  loss: Loss?,
) {
  spec unseeded = Projectile.act.given(actor, script, now.without_seed(), quota, none, loss)
  spec seeded = Projectile.act.given(actor, script, now, quota, rng, loss)

  require actor.after_acting(script, now.without_seed(), quota, none, loss) is not none
  require actor.after_acting(script, now, quota, rng, loss) is not none

  claim actor.after_acting(script, now.without_seed(), quota, none, loss)
      is some((moved, children, unused, lost))
    and unused is none
    and identical(
      actor.after_acting(script, now, quota, rng, loss),
      some((moved, children, rng, lost)),
    )

  passes_ignore_seed(actor, script, now, quota, rng, loss, unseeded.passes())
  passes_ignore_seed(actor, script, now, quota, rng, loss, seeded.passes())
  prove unseeded.passes() == seeded.passes()
}

// If either run gets through `n` instructions, so does the other, and they've done the same.
proof fn passes_ignore_seed(
  actor: Projectile,
  script: Script,
  now: Conditions,
  quota: Size,
  rng: Rng?,
  loss: Loss?,
  n: Int,
) {
  spec unseeded = Projectile.act.given(actor, script, now.without_seed(), quota, none, loss)
  spec seeded = Projectile.act.given(actor, script, now, quota, rng, loss)

  require actor.after_acting(script, now.without_seed(), quota, none, loss) is not none
  require actor.after_acting(script, now, quota, rng, loss) is not none
  require n >= 0, unseeded.reaches(n) or seeded.reaches(n)

  claim n <= unseeded.passes()
  claim n <= seeded.passes()
  claim unseeded.after(n).rng is none
    and identical(seeded.after(n).rng, rng)
    and seeded.after(n).self == unseeded.after(n).self
    and seeded.after(n).children == unseeded.after(n).children
    and seeded.after(n).first_loss == unseeded.after(n).first_loss

  if n > 0 {
    passes_ignore_seed(actor, script, now, quota, rng, loss, n - 1)
    before = unseeded.after(n - 1).self
    code = script.patterns[actor.pattern].code
    if code.get(before.next_instruction) is some(instruction) {
      ready = Projectile { ..before, next_instruction: before.next_instruction + 1 }
      perform_ignores_seed(ready, instruction.action, script, now, rng)
    }
  }
}

proof fn perform_ignores_seed(
  actor: Projectile,
  action: Action,
  script: Script,
  now: Conditions,
  rng: Rng?,
) {
  claim if actor.after_performing(action, script, now.without_seed(), none)
        is some((changed, child, unused))
      and actor.after_performing(action, script, now, rng) is some(seeded) {
    unused is none and identical(seeded, (changed, child, rng))
  }

  seen = actor.context(now)
  match action {
    :wait(value) | :assign(_, value) | :jump_unless(value, _) =>
      expression.ignores_seed(value, seen, rng)
    :turn(change) | :accelerate(change) => {
      expression.ignores_seed(change.amount, seen, rng)
      expression.ignores_seed(change.frames, seen, rng)
    }
    :launch(index) => if index < script.launches.size {
      launch_ignores_seed(script, script.launches[index], seen, rng)
    }
    else => {}
  }
}

pub spec fn launches_alike(script: Script, order: Launch, launcher: Context, rng: Rng?) -> Bool {
  (child, unused) = after_launching(script, order, launcher.without_seed(), none) else return true
  seeded = after_launching(script, order, launcher, rng) else return true
  unused is none and identical(seeded, (child, rng))
}

pub proof fn launch_ignores_seed(script: Script, order: Launch, launcher: Context, rng: Rng?) {
  spec unseeded = launch.given(script, order, launcher.without_seed(), none)
  spec seeded = launch.given(script, order, launcher, rng)
  claim launches_alike(script, order, launcher, rng)

  if after_launching(script, order, launcher.without_seed(), none) is not none
      and after_launching(script, order, launcher, rng) is not none {
    prove every n in 0..order.arguments.size + 1 {
      unseeded.after(n).rng is none
        and identical(seeded.after(n).rng, rng)
        and seeded.after(n).variables == unseeded.after(n).variables
    } by {
      if n > 0 {
        expression.ignores_seed(order.arguments[n - 1], launcher, rng)
      }
    }

    expression.ignores_seed(order.x, launcher, rng)
    expression.ignores_seed(order.y, launcher, rng)
    expression.ignores_seed(order.heading, launcher, rng)
    expression.ignores_seed(order.speed, launcher, rng)
    expression.ignores_seed(order.size, launcher, rng)
  }
}
