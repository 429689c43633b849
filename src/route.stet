// Where the player is on each frame. They move evenly, in a straight line, from each waypoint to
// the next.
import ./geometry { Point }
import ./number { Frames }

pub data Waypoint { frame: Frames, position: Point }

pub type Route { pub readonly waypoints: List<Waypoint> }
  where waypoints.size > 0 and waypoints[0].frame == 0,
    every i in 1..waypoints.size { waypoints[i - 1].frame < waypoints[i].frame }

pub fn Route.starting_at(position: Point) -> Route {
  Route { waypoints: [Waypoint { frame: 0, position }] }
}

pub fn Route.last_frame(self) -> Frames {
  claim every waypoint in @waypoints { waypoint.frame <= result }
  claim any waypoint in @waypoints { waypoint.frame == result }

  @waypoints[@waypoints.size - 1].frame
}

pub fn Route.add(edit self, waypoint: Waypoint) {
  require waypoint.frame > @last_frame()

  @waypoints.push(waypoint)
}

// Returns the waypoints at each end of the move that gets the player to this frame. On frame 0,
// both are the start.
pub fn Route.move_on(self, frame: Frames) -> (Waypoint, Waypoint) {
  require frame <= @last_frame()
  claim every i in 1..@waypoints.size {
    if @waypoints[i - 1].frame < frame <= @waypoints[i].frame {
      result == (@waypoints[i - 1], @waypoints[i])
    }
  }

  next = @waypoints.partition_point(waypoint => waypoint.frame < frame)
  (@waypoints[max(next - 1, 0)], @waypoints[next])
}

pub fn Route.position_on(self, frame: Frames) -> Point {
  require frame <= @last_frame()
  claim every waypoint in @waypoints {
    if waypoint.frame == frame { result == waypoint.position }
  }

  (from, to) = @move_on(frame)
  if to.frame == frame { return to.position }

  from.position.part_way_to(to.position, frame - from.frame, to.frame - from.frame)
}
