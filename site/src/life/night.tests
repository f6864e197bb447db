test "bats that never land don't hold up the next dusk" {
  var night = Night()
  for _ in 0..90 * ticks_per_second {
    if night.number == 0 { night.step(Census { flying: 100 }) }
  }

  expect (night.number, night.hour) == (1, :dusk)
}
