# Curling arms that change direction every few seconds.

pattern main(arms = floor(scale(3, 7))) looks "B" {
  let spin = 5
  forever {
    repeat 50 {
      repeat arms as arm {
        launch spark(heading: heading + 360 * arm / arms, speed: 1.2, curl: -6 * spin)
      }
      turn spin
      wait 3
    }
    set spin = -spin
  }
}

pattern spark(curl) looks "o" {
  turn curl over 90
}
