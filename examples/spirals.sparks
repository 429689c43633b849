# A spiral whose sparks burst into smaller spirals, which burst again.

pattern main(arms = floor(scale(4, 6))) looks "B" {
  forever {
    launch shell(depth: 2, speed: 1.2, size: 4)
    turn 137.5
    wait scale(40, 20)
  }
}

# No launch names `arms`, so every generation inherits the boss's.
pattern shell(depth, arms) looks "O" {
  accelerate to 0.2 over 20 * depth
  wait 20 * depth
  repeat arms {
    if depth > 1 {
      launch shell(depth: depth - 1, speed: 1.5, size: size * 0.75)
    } else {
      launch ember(speed: 0.3)
    }
    turn 360 / arms
    wait 3
  }
  vanish
}

pattern ember looks "." {
  turn 70 over 60
  accelerate to scale(0.8, 1.6) over 60
}
