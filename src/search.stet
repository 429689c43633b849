// Searches a grid for a route that survives a fight.
//
// It runs the fight, and tracks every place where a player who's still alive could be: either
// standing on a point of the grid, or part of the way through a move to the next one.
import ./geometry { Point }
import ./grid { Grid, Move, Spacing, coarser_spacings }
import ./hazards { Hazards }
import ./number { Frames }
import ./replay { Player }
import ./route { Route, Waypoint }
import ./stride { Stride }
import ./world { Fight, World }

// A large or fast projectile is in hundreds of an index's buckets, so one index of a million of
// them would take gigabytes. The search indexes this many at a time.
const batch_size = 50_000

pub data Goal { player: Player, start: Point, frames: Frames, spacing: Spacing }
  where start.is_on_field()

// What a search ends with. `found` has the route, or what a caller made of it, and `trapped` has
// the first frame that no route on the grid survives.
pub type Finding<T> = found(T) | trapped(Frames)

pub fn Finding.map<T, U: Owned>(take self, convert: fn(T) -> U) -> Finding<U> {
  match self {
    :found(value) => :found(convert(value))
    :trapped(frame) => :trapped(frame)
  }
}

// The best route spends the fewest frames moving. Counting its changes of move only breaks ties, so
// that it's short to read.
data Effort { moving: Int, changes: Int }

Effort is Ordered

// The best way found to be standing on a cell.
data Arrival { effort: Effort, by: Move }

// The players who began the same move on the same frame, each from a different cell.
data Wave { move: Move, duration: Frames, done: Frames = 0, travelers: List<Traveler> }
data Traveler { from: Size, effort: Effort }

// Every place on one grid where a player who's still alive could be, and how they got there.
type Frontier {
  grid: Grid,
  player: Player,
  standing: List<Arrival?>,            // for each cell, on the latest frame
  waves: List<Wave> = [],              // the moves that are under way on the latest frame
  arrived_by: List<List<Move?>> = [],  // for each frame from 1 on, and each cell
}

// The fight is run with no player, so it fails with a Fault if it aims. One that doesn't aim goes
// the same way whatever the route, as `replay` claims. `watch` sees each frame that's run, which
// may be more than once.
pub fn search(fight: Fight, goal: Goal, watch: fn(World)) -> Finding<Route> {
  claim if succeeds and result is :found(_) { fight.unaimed_on(goal.frames) is not none }
  claim if succeeds and result is :trapped(frame) {
    frame <= goal.frames and fight.unaimed_on(frame) is not none
  }

  finding = search_grids(fight, goal, [goal.spacing], watch)
  :trapped(frame) = finding else return finding

  // A move takes whole frames, so short moves can waste much of the player's speed. Longer ones,
  // to every second point, every third and so on, may escape where those can't.
  match search_grids(fight, goal, coarser_spacings(goal.spacing), watch) {
    :found(path) => :found(path)
    :trapped(other) => :trapped(max(frame, other))
  }
}

// Searches each grid by itself, in one run of the fight. The route is on the first that has one.
fn search_grids(fight: Fight, goal: Goal, spacings: [Spacing], watch: fn(World)) -> Finding<Route> {
  claim if succeeds and result is :found(_) { fight.unaimed_on(goal.frames) is not none }
  claim if succeeds and result is :trapped(frame) {
    frame <= goal.frames and fight.unaimed_on(frame) is not none
  }

  var world = World.new(fight, none)
  at_start = Stride { from: goal.start, to: goal.start }
  if Hazards.new(world.tracks, goal.player.size).hits(at_start) { return :trapped(0) }

  var frontiers = spacings.map(spacing => Frontier.new(goal, spacing))
  while world.frame < goal.frames and not frontiers.is_empty() {
    invariant fight.unaimed_on(world.frame) is some(expected) and identical(world, expected)

    world = world.next(fight, none)
    watch(world)
    for edit each in frontiers { each.set_out() }
    for batch in world.tracks.chunks(batch_size) {
      hazards = Hazards.new(batch, goal.player.size)
      for edit each in frontiers { each.drop_hit(hazards) }
    }

    for edit each in frontiers { each.advance() }
    frontiers.retain(each => not each.is_trapped())
  }

  survivor = frontiers.first() else return :trapped(world.frame)
  :found(survivor.best_route())
}

fn Frontier.new(goal: Goal, spacing: Spacing) -> Frontier {
  grid = Grid.new(goal.start, spacing)
  var standing = List<Arrival?>.filled(grid.points.size, none)
  standing[grid.start] = Arrival { effort: Effort { moving: 0, changes: 0 }, by: :wait }
  Frontier { grid, player: goal.player, standing }
}

// Starts every move, from every cell where the player could be standing.
fn Frontier.set_out(edit self) {
  occupied = @standing.count(arrival => arrival is not none)
  for move in Move.all {
    duration = @grid.duration(move, @player.speed) else continue
    var travelers = List<Traveler>()
    travelers.reserve(occupied)
    for cell, here in @standing {
      if here is some(arrival) and @grid.allows(cell, move) {
        effort = Effort {
          moving: arrival.effort.moving + if move is :wait { 0 } else { duration },
          changes: arrival.effort.changes + Int(move != arrival.by),
        }

        travelers.push(Traveler { from: cell, effort })
      }
    }

    @waves.push(Wave { move, duration, travelers })
  }
}

// Drops the travelers who would be hit on the next frame of their move.
fn Frontier.drop_hit(edit self, hazards: Hazards) {
  for edit wave in @waves {
    (from_x, from_y) = @grid.progress(wave.move, wave.done, wave.duration)
    (to_x, to_y) = @grid.progress(wave.move, wave.done + 1, wave.duration)
    wave.travelers.retain(traveler => {
      Point { x, y } = @grid.points[traveler.from]
      not hazards.hits(Stride {
        from: Point { x: x + from_x, y: y + from_y },
        to: Point { x: x + to_x, y: y + to_y },
      })
    })
  }
}

// Takes every move one frame further.
fn Frontier.advance(edit self) {
  @standing.fill(none)
  for edit wave in @waves {
    wave.done += 1
    if wave.done < wave.duration { continue }
    for traveler in wave.travelers {
      edit best = @standing[@grid.after(traveler.from, wave.move)]
      if best is some(rival) and rival.effort <= traveler.effort { continue }
      best = Arrival { effort: traveler.effort, by: wave.move }
    }
  }

  @waves.retain(wave => wave.done < wave.duration and not wave.travelers.is_empty())
  @arrived_by.push(@standing.map(arrival => arrival?.by))
}

fn Frontier.is_trapped(self) -> Bool {
  @waves.is_empty() and @standing.all(arrival => arrival is none)
}

// A route only ends in the middle of a move if no player could be standing on the last frame.
fn Frontier.best_route(self) -> Route {
  last_frame = @arrived_by.size
  var cells = List<(Effort, Int)>()
  for cell, here in @standing {
    if here is some(arrival) { cells.push((arrival.effort, cell)) }
  }

  if cells.min() is some((_, cell)) { return @route_to(cell, last_frame) }

  wave = @waves.first() else panic("a player who isn't trapped is standing or moving")
  traveler = wave.travelers.min_by(each => each.effort) else panic("empty waves are dropped")
  began = last_frame - wave.done
  from = @grid.points[traveler.from]
  var path = @route_to(traveler.from, began)

  // A single waypoint for the unfinished move could round differently on the way.
  for done in 1..=wave.done {
    (dx, dy) = @grid.progress(wave.move, done, wave.duration)
    path.add(Waypoint { frame: began + done, position: Point { x: from.x + dx, y: from.y + dy } })
  }

  path
}

// Follows the arrivals back to the start, with one waypoint for each run of the same move.
fn Frontier.route_to(self, last_cell: Size, last_frame: Frames) -> Route {
  var cell = last_cell, frame = last_frame, waypoints = List<Waypoint>(), later: Move? = none
  while frame > 0 {
    move = @arrived_by[frame - 1][cell] else panic("every move began at an earlier arrival")
    if later != move {
      waypoints.push(Waypoint { frame, position: @grid.points[cell] })
    }

    later = move
    cell = @grid.before(cell, move)
    frame -= @grid.duration(move, @player.speed) else panic("the player made this move")
  }

  var path = Route.starting_at(@grid.points[cell])
  for waypoint in reverse waypoints { path.add(waypoint) }
  path
}
