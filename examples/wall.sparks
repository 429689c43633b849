# A wall falls on the player. The seed decides where its gap is.
pattern main looks "B" {
  let gap = random(60, 180)
  repeat 61 as i {
    if abs(4 * i - gap) > scale(16, 6) { launch brick(x: 4 * i, y: 100, speed: 2) }
  }
}

pattern brick looks "=" {}
