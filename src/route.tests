import ./route_file

test "the player moves evenly between waypoints" {
  route = route_file.parse("""
    frame 0 at 120,210
    frame 1 at 120,210
    frame 4 at 121,209
    frame 6 at 118,209
    """).route
  expect List.filled_by(7, frame => "{route.position_on(frame)}").join(" ")
    == "120,210 120,210 120.333,209.667 120.666,209.334 121,209 119.5,209 118,209"
}
