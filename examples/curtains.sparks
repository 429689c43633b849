# Falling walls, each with one gap. The seed decides where the gaps are.

pattern main looks "B" {
  forever {
    let gap = random(30, 210)
    repeat 61 as column {
      if abs(column * 4 - gap) > scale(16, 6) {
        launch brick(x: column * 4, y: 0, speed: scale(1, 2))
      }
    }
    wait scale(90, 40)
  }
}

pattern brick looks "=" {}
