// Plays a route against a fight, and judges it. This module alone decides whether the player
// survives, and it shares none of the search's shortcuts.
import ./geometry { Point }
import ./number { Frames, NonNegative }
import ./projectile { Fault, Projectile }
import ./route { Route }
import ./stride { Stride }
import ./track { Track }
import ./world { Fight, World }

// `speed` is how far the player can move in a frame, and `size` is their radius.
pub data Player { speed: NonNegative, size: NonNegative }

// `hit` is a touch on the frame itself, and `crossed` is one since the frame before.
pub type Mishap = too_fast | off_field | hit(Projectile) | crossed(Track)

// The frame on which a replay ended, and what went wrong on it, if anything did.
pub data Ending { world: World, mishap: Mishap? }

spec fn squared(n: Int) -> Int { n * n }
spec fn squared_distance(a: Point, b: Point) -> Int { squared(a.x - b.x) + squared(a.y - b.y) }

// Whether the move that's under way on this frame is no longer than the speed times its frames.
spec fn keeps_to(speed: Int, route: Route, frame: Frames) -> Bool {
  every i in 1..route.waypoints.size {
    (from, to) = (route.waypoints[i - 1], route.waypoints[i])
    if from.frame < frame <= to.frame {
      squared_distance(from.position, to.position) <= squared(speed * (to.frame - from.frame))
    }
  }
}

// The player's step from the frame before to this one. On frame 0, they stand still.
spec fn step_on(frame: Frames, route: Route) -> Stride {
  require frame <= route.last_frame()

  Stride { from: route.position_on(max(frame - 1, 0)), to: route.position_on(frame) }
}

// All that it takes to get through a frame on which this is the world.
spec fn is_safe(frame: Frames, world: World, route: Route, player: Player) -> Bool {
  require frame <= route.last_frame()

  step = step_on(frame, route)
  keeps_to(player.speed, route, frame)
    and 0 <= step.to.x <= 240_000
    and 0 <= step.to.y <= 240_000
    and every each in world.projectiles {
      squared_distance(each.position, step.to) > squared(each.size + player.size)
    }
    and every track in world.tracks { not track.meets(step, player.size) }
}

// The world on a frame of a replay.
spec fn world_on(frame: Frames, fight: Fight, route: Route) -> World fails Fault {
  require frame <= route.last_frame()

  if frame == 0 { return World.new(fight, route.position_on(0)) }
  world_on(frame - 1, fight, route).next(fight, route.position_on(frame))
}

pub spec fn is_safe_on(frame: Frames, fight: Fight, route: Route, player: Player) -> Bool {
  require frame <= route.last_frame()

  world_on(frame, fight, route) returns world and is_safe(frame, world, route, player)
}

// This measures the whole move, since the positions on the way are rounded.
fn is_too_fast(speed: NonNegative, route: Route, frame: Frames) -> Bool {
  require frame <= route.last_frame()
  claim result == not keeps_to(speed, route, frame)

  (from, to) = route.move_on(frame)

  proof are_never_too_far(from.position, to.position, speed * (to.frame - from.frame))
  furthest = speed.checked_mul(to.frame - from.frame) else return false
  not from.position.is_within(furthest, to.position)
}

// No two points are further apart than an Int can hold.
proof fn are_never_too_far(a: Point, b: Point, distance: Int) {
  claim if distance > Int.max_value() { squared_distance(a, b) <= squared(distance) }
}

// Says what went wrong on this world's frame. If several things did, it's the first one here.
fn judge(world: World, route: Route, player: Player, step: Stride) -> Mishap? {
  require world.frame <= route.last_frame()
  proved require step == step_on(world.frame, route)
  claim (result is none) == is_safe(world.frame, world, route, player)

  if is_too_fast(player.speed, route, world.frame) { return :too_fast }
  if not step.to.is_on_field() { return :off_field }
  shot =
    world.projectiles.first_where(each => each.position.is_within(each.size + player.size, step.to))
  if shot is some(touching) { return :hit(touching) }

  :crossed(try world.tracks.first_where(track => track.touches(step, player.size)))
}

// Plays until the route ends or something goes wrong. `watch` sees each frame before the last.
pub fn replay(fight: Fight, route: Route, player: Player, watch: fn(World)) -> Ending {
  // It reports a mishap exactly when some frame isn't safe, and then it ends on the first of those.
  claim if succeeds { result.world.frame <= route.last_frame() }
  claim if succeeds {
    every frame in 0..result.world.frame { is_safe_on(frame, fight, route, player) }
  }

  claim if succeeds {
    (result.mishap is none) == is_safe_on(result.world.frame, fight, route, player)
  }

  claim if succeeds and result.mishap is none { result.world.frame == route.last_frame() }

  // Until a fight aims, every route meets the same worlds as a run with no player, and no fault.
  claim before judge(judged, _, _, _) {
    if fight.unaimed_on(judged.frame) is some(alone) { identical(judged, alone) }
  }

  claim if fight.unaimed_on(route.last_frame()) is not none { succeeds }

  proof passes_through(fight, 0, route.last_frame())
  start = route.position_on(0)
  var step = Stride { from: start, to: start }, world = World.new(fight, start)
  loop {
    invariant step == step_on(world.frame, route)
    invariant world_on(world.frame, fight, route) returns expected and identical(world, expected)
    invariant if fight.unaimed_on(world.frame) is some(alone) { identical(world, alone) }

    // The loop only gets this far if every earlier frame was judged safe.
    invariant every frame in 0..world.frame { is_safe_on(frame, fight, route, player) }

    mishap = judge(world, route, player, step)
    if mishap is not none or world.frame == route.last_frame() { return Ending { world, mishap } }

    watch(world)
    step = Stride { from: step.to, to: route.position_on(world.frame + 1) }
    proof passes_through(fight, world.frame + 1, route.last_frame())
    world = world.next(fight, step.to)
  }
}

// A run with no player that gets to one frame has got through each earlier one.
proof fn passes_through(fight: Fight, frame: Frames, last: Frames) {
  claim if frame <= last and fight.unaimed_on(last) is not none {
    fight.unaimed_on(frame) is not none
  }

  if frame < last { passes_through(fight, frame, last - 1) }
}
