// One projectile, and what it does in a frame.
part projectile_lemmas

import random { Rng }
import ./expression { Context, Expression, Problem }
import ./geometry { Heading, Point }
import ./number { Frames, NonNegative, Number }
import ./script { Action, Change, Launch, Script }
import ./track { Track }

// What's the same for every projectile in a frame.
pub data Conditions { frame: Frames, difficulty: Number, seed: Int?, player: Point? }

spec fn Conditions.without_player(self) -> Conditions { Conditions { ..self, player: none } }

// A launch that made nothing, since it was beyond the margin. `at` is an offset in the script's
// text.
pub data Loss { at: Size, frame: Frames }

// A problem that a running script met. `first_loss` may be from earlier on the same frame, which no
// World would ever show.
pub data Fault { problem: Problem, at: Size, frame: Frames, first_loss: Loss? }

// A turn or an acceleration that's under way. It adds `total` to `start` in equal steps.
type Ramp { start: Number, total: Int, frames: Frames, done: Frames = 0 } where done < frames

pub type Projectile {
  pub readonly pattern: Size,
  pub readonly launched_on: Frames,
  pub readonly age: Frames = 0,  // how many times it has acted
  pub readonly position: Point,
  pub readonly heading: Heading,
  pub readonly speed: Number,
  pub readonly size: NonNegative,  // its radius
  pub readonly has_vanished: Bool = false,
  turning: Ramp? = none,
  accelerating: Ramp? = none,
  variables: List<Number>,
  next_instruction: Size = 0,
  resumes_on: Int = 0,
}

// Whether it was launched on this frame, has run none of its script, and is ready to start.
pub spec fn Projectile.is_new_on(self, frame: Int) -> Bool {
  @launched_on == frame
    and @age == 0
    and not @is_gone()
    and @next_instruction == 0
    and @resumes_on <= frame + 1
    and @turning is none
    and @accelerating is none
}

// The values of some expressions, worked out in order, and the generator after their draws.
spec fn outcomes(expressions: [Expression], context: Context, rng: Rng?) -> (List<Number>, Rng?)
    fails Problem {
  claim if succeeds { result.0.size == expressions.size }

  last = expressions.last() else return ([], rng)
  (earlier, before) = outcomes(expressions[..expressions.size - 1], context, rng)
  (value, after) = last.outcome(context, before)
  (earlier + [value], after)
}

// What a launch asks for, and the generator after its draws.
spec data Request {
  arguments: List<Number>,
  x: Int,
  y: Int,
  heading: Int,
  speed: Int,
  size: Int,
  rng: Rng?,
}

// Designers' seeds rely on the order of these draws.
spec fn request(order: Launch, launcher: Context, rng: Rng?) -> Request fails Problem {
  (arguments, after_arguments) = outcomes(order.arguments, launcher, rng)
  (x, after_x) = order.x.outcome(launcher, after_arguments)
  (y, after_y) = order.y.outcome(launcher, after_x)
  (heading, after_heading) = order.heading.outcome(launcher, after_y)
  (speed, after_speed) = order.speed.outcome(launcher, after_heading)
  (size, after_size) = order.size.outcome(launcher, after_speed)
  Request { arguments, x, y, heading, speed, size, rng: after_size }
}

// Whether a center is at most 60 pixels past every edge, or at most its size if that's more.
spec fn is_inside_margin(x: Int, y: Int, size: Int) -> Bool {
  past_edge = max(max(-x, x - 240_000), max(-y, y - 240_000))
  past_edge <= 60_000 or past_edge <= size
}

pub fn Projectile.is_gone(self) -> Bool {
  claim result == (@has_vanished or not is_inside_margin(@position.x, @position.y, @size))

  @has_vanished or not @position.is_in_play(@size)
}

// Returns the track that brought it to where it is.
pub fn Projectile.track_from(self, from: Point?) -> Track {
  Track { pattern: @pattern, size: @size, from, to: @position }
}

// Returns none if the projectile would start beyond the field's margin.
pub fn launch(script: Script, order: Launch, launcher: Context, edit rng: Rng?) -> Projectile? {
  spec asked = request(order, launcher, old rng)
  claim if succeeds { identical(rng, asked.rng) }
  claim if succeeds {
    (result is not none) == is_inside_margin(asked.x, asked.y, asked.size)
  }

  claim if succeeds and result is some(child) { child.is_new_on(launcher.frame) }
  claim if succeeds and result is some(child) {
    child.pattern == order.pattern
      and child.position.x == asked.x
      and child.position.y == asked.y
      and child.heading == asked.heading.floor_mod(360_000)
      and child.speed == asked.speed
      and child.size == asked.size
      and asked.arguments.is_prefix_of(child.variables)
  }

  // A launch that works with no player does the same with any.
  spec alone = after_launching(script, order, launcher.without_player(), old rng)
  claim if alone is some(expected) { succeeds and identical((result, rng), expected) }

  var variables = List<Number>.filled(script.patterns[order.pattern].variable_count, 0)
  for slot, argument in order.arguments {
    // The parameters so far are the ones that `request` asks for.
    invariant outcomes(order.arguments[..slot], launcher, old rng) returns (values, after)
      and values.is_prefix_of(variables)
      and identical(rng, after)

    // It keeps in step with the same launch with no player.
    spec twin = launch.given(script, order, launcher.without_player(), old rng).after(slot)

    invariant if alone is not none { identical((variables, rng), (twin.variables, twin.rng)) }

    variables[slot] = argument.evaluate(launcher, edit rng)
  }

  x = order.x.evaluate(launcher, edit rng)
  y = order.y.evaluate(launcher, edit rng)
  heading = geometry.heading_of(order.heading.evaluate(launcher, edit rng))
  speed = order.speed.evaluate(launcher, edit rng)
  size = NonNegative.of(order.size.evaluate(launcher, edit rng)) else fail Problem.negative_size
  position = Point { x, y }
  if not position.is_in_play(size) { return none }

  Projectile {
    pattern: order.pattern,
    launched_on: launcher.frame,
    position,
    heading,
    speed,
    size,
    variables,
  }
}

spec fn children_so_far() -> List<Projectile> {
  launch.calls.filter_map(call => call.result else none)
}

spec fn has_lost_a_launch() -> Bool { launch returned none }

spec fn ran_vanish() -> Bool { Projectile.perform(action: :vanish) called }

// Runs the script until it waits, and then moves. Returns the projectiles that this one launched.
// It's a fault to make more than `quota` of them.
pub fn Projectile.act(
  edit self,
  script: Script,
  now: Conditions,
  quota: Size,
  edit rng: Rng?,
  edit first_loss: Loss?,
) -> List<Projectile> {
  claim if succeeds { @age == old @age + 1 and @launched_on == old @launched_on }

  // A projectile that's new on one frame starts its script on the next.
  claim if succeeds
      and (old self).is_new_on(now.frame - 1)
      and script.patterns[@pattern].code.first() is some(first) {
    Projectile.perform(action: first.action) called
  }

  // It moves once, after its script, and only a `vanish` makes it vanish.
  claim if succeeds { Projectile.move.calls.size == 1 }
  claim before Projectile.perform(_, _, _, _, _) { Projectile.move never called }
  claim if succeeds { @position == (old @position).moved(@heading, @speed) }
  claim if succeeds { @has_vanished == (old @has_vanished or ran_vanish()) }

  // Every expression sees the seed that the whole frame shares, so all agree on its variants.
  claim before Expression.evaluate(_, context, _) { context.seed == now.seed }

  // It returns every child, just as `launch` made it.
  claim if succeeds { result == children_so_far() }
  claim if succeeds {
    every child in result { child.is_new_on(now.frame) }
  }

  // It stops at the first child that's over the quota, so one script can't fill the memory.
  claim if succeeds { result.size <= quota }
  claim children_so_far().size <= quota + 1

  // No launch is lost without a record of it or of an earlier one, even if a fault follows.
  claim (first_loss is not none) == (old first_loss is not none or has_lost_a_launch())
  claim if old first_loss is not none { first_loss == old first_loss }
  claim if fails fault { fault.first_loss == first_loss }

  // If it can act with no player, it does the same with any.
  spec empty = now.without_player()
  spec alone = (old self).after_acting(script, empty, quota, old rng, old first_loss)
  claim if alone is some(expected) {
    succeeds and identical((self, result, rng, first_loss), expected)
  }

  @age += 1
  var children = List<Projectile>()
  code = script.patterns[@pattern].code
  spec var passes = 0
  while @resumes_on <= now.frame and @next_instruction < code.size and not @has_vanished {
    // No child has been left out.
    invariant children == children_so_far() and children.size <= quota

    // A new projectile has run its first instruction, or is about to.
    invariant if (old self).is_new_on(now.frame - 1) and code.first() is some(first) {
      Projectile.perform(action: first.action) called
        or @next_instruction == 0 and @resumes_on <= now.frame and not @has_vanished
    }

    // It keeps in step with the same call with no player.
    spec twin =
      Projectile.act.given(old self, script, empty, quota, old rng, old first_loss).after(passes)

    invariant if alone is not none {
      identical(
        (self, children, rng, first_loss),
        (twin.self, twin.children, twin.rng, twin.first_loss),
      )
    }

    spec passes += 1
    instruction = code[@next_instruction]
    @next_instruction += 1
    child = @perform(instruction.action, script, now, edit rng) catch problem {
      fail Fault { problem, at: instruction.at, frame: now.frame, first_loss }
    }

    if take child is some(launched) {
      if children.size >= quota {
        fail Fault { problem: :too_many, at: instruction.at, frame: now.frame, first_loss }
      }

      children.push(launched)
    } else if instruction.action is :launch(_) and first_loss is none {
      first_loss = Loss { at: instruction.at, frame: now.frame }
    }
  }

  @move()
  children
}

// How much of a change has been made after some frames.
spec fn gained(total: Int, elapsed: Int, frames: Int) -> Int {
  if 0 <= elapsed < frames { total * elapsed / frames } else { total }
}

// What a speed or a heading will be after this many moves, unless the script changes it again.
spec fn planned(current: Int, under_way: Ramp?, moves: Int) -> Int {
  plan = under_way else return current
  plan.start + gained(plan.total, plan.done + moves, plan.frames)
}

spec fn Projectile.speed_after(self, moves: Int) -> Int { planned(@speed, @accelerating, moves) }

spec fn Projectile.heading_after(self, moves: Int) -> Int {
  planned(@heading, @turning, moves).floor_mod(360_000)
}

// The amount that a turn or an acceleration asks for, and its whole frames.
spec fn amount_and_frames(change: Change, context: Context, rng: Rng?) -> (Int, Int) fails Problem {
  (amount, after) = change.amount.outcome(context, rng)
  (amount, change.frames.outcome(context, after).0 / 1000)
}

// Returns the projectile that the action launched, if any.
fn Projectile.perform(
  edit self,
  action: Action,
  script: Script,
  now: Conditions,
  edit rng: Rng?,
) -> Projectile? {
  // A change goes in equal steps, and then stays exactly on its target.
  spec seen = (old self).context(now)
  claim if succeeds and action is :accelerate(change) {
    (amount, frames) = amount_and_frames(change, seen, old rng)
    total = if change.is_target { amount - old @speed } else { amount }
    every moves: Frames {
      @speed_after(moves) == old @speed + gained(total, moves, frames)
    }
  }

  claim if succeeds and action is :turn(change) {
    (amount, frames) = amount_and_frames(change, seen, old rng)
    short_way = 180_000 - (180_000 + old @heading - amount).floor_mod(360_000)
    total = if change.is_target { short_way } else { amount }
    every moves: Frames {
      @heading_after(moves) == (old @heading + gained(total, moves, frames)).floor_mod(360_000)
    }
  }

  claim action is :accelerate(_) or @speed == old @speed and @accelerating == old @accelerating
  claim action is :turn(_) or @heading == old @heading and @turning == old @turning

  // A launch statement makes its own launch, from what this projectile sees, and no other does.
  claim if succeeds {
    match action {
      :launch(index) => after_launching(script, script.launches[index], seen, old rng) is some(made)
        and identical((result, rng), made)
      else => result is none
    }
  }

  // An action that works with no player does the same with any.
  spec alone = (old self).after_performing(action, script, now.without_player(), old rng)
  claim if alone is some(expected) { succeeds and identical((self, result, rng), expected) }

  match action {
    :wait(frames) => @resumes_on = now.frame + @frames_in(frames, now, edit rng)
    :turn(change) => {
      amount = change.amount.evaluate(@context(now), edit rng)
      total = if change.is_target {
        geometry.shortest_turn(@heading, geometry.heading_of(amount))
      } else {
        amount
      }

      @turning = ramp(@heading, total, @frames_in(change.frames, now, edit rng))
      if @turning is none { @heading = geometry.heading_of(@heading + total) }
    }
    :accelerate(change) => {
      amount = change.amount.evaluate(@context(now), edit rng)
      target = if change.is_target { amount } else { expression.in_range(@speed + amount) }
      @accelerating = ramp(@speed, target - @speed, @frames_in(change.frames, now, edit rng))
      if @accelerating is none { @speed = target }
    }
    :launch(index) => return launch(script, script.launches[index], @context(now), edit rng)
    :vanish => @has_vanished = true
    :assign(slot, value) => @variables[slot] = value.evaluate(@context(now), edit rng)
    :jump(target) => @next_instruction = target
    :jump_unless(condition, target) => {
      if condition.evaluate(@context(now), edit rng) == 0 { @next_instruction = target }
    }
  }

  none
}

fn Projectile.context(self, now: Conditions) -> Context {
  Context {
    variables: @variables,
    difficulty: now.difficulty,
    seed: now.seed,
    frame: now.frame,
    age: @age,
    position: @position,
    heading: @heading,
    speed: @speed,
    size: @size,
    player: now.player,
  }
}

// Works out a number of frames, rounded down.
fn Projectile.frames_in(self, frames: Expression, now: Conditions, edit rng: Rng?) -> Frames {
  value = frames.evaluate(@context(now), edit rng)
  if value < 0 { fail Problem.negative_frames }
  value / number.one
}

fn Projectile.move(edit self) {
  // It takes the first step of each plan, and keeps the rest.
  claim @speed == (old self).speed_after(1) and @heading == (old self).heading_after(1)
  claim every moves: Frames { @speed_after(moves) == (old self).speed_after(moves + 1) }
  claim every moves: Frames { @heading_after(moves) == (old self).heading_after(moves + 1) }

  if advance(edit @turning) is some(angle) { @heading = geometry.heading_of(angle) }
  if advance(edit @accelerating) is some(speed) { @speed = speed }
  @position = @position.moved(@heading, @speed)
}

// Returns none for a change that takes no time.
fn ramp(start: Number, total: Int, frames: Frames) -> Ramp? {
  if frames == 0 { none } else { Ramp { start, total, frames } }
}

// Takes one step of the ramp, if there is one, and returns its new value.
fn advance(edit under_way: Ramp?) -> Int? {
  current = try under_way
  done = current.done + 1
  value = current.start + number.share(current.total, done, current.frames)
  under_way = if done < current.frames { Ramp { ..current, done } } else { none }
  value
}

// A claim can't make a call that edits, so these make one on copies, and return none if it fails.
// Claims use them to say what a call did, and to compare two calls: one with no player against one
// with any, and in the lemmas, one with no seed against one with any.

pub fn Projectile.after_acting(
  take self,
  script: Script,
  now: Conditions,
  quota: Size,
  take rng: Rng?,
  take first_loss: Loss?,
) -> (Projectile, List<Projectile>, Rng?, Loss?)? {
  children = @act(script, now, quota, edit rng, edit first_loss) catch _ { return none }
  (self, children, rng, first_loss)
}

fn Projectile.after_performing(
  take self,
  action: Action,
  script: Script,
  now: Conditions,
  take rng: Rng?,
) -> (Projectile, Projectile?, Rng?)? {
  child = @perform(action, script, now, edit rng) catch _ { return none }
  (self, child, rng)
}

fn after_launching(
  script: Script,
  order: Launch,
  launcher: Context,
  take rng: Rng?,
) -> (Projectile?, Rng?)? {
  child = launch(script, order, launcher, edit rng) catch _ { return none }
  (child, rng)
}
