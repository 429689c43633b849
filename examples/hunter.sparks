# Rings of darts that stop, aim at the player and lunge. This can be run and replayed, but it can't
# be searched.

pattern main(darts = floor(scale(8, 24))) looks "B" {
  forever {
    repeat darts as i {
      launch dart(heading: 360 * i / darts, speed: 2)
    }
    wait 70
  }
}

pattern dart looks "v" {
  accelerate to 0 over 40
  wait 45
  turn to aim + random(-5, 5)
  accelerate to scale(2, 4) over 20
}
