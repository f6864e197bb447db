test "a few bats that never land don't hold up the next dusk" {
  var night = Night { hour: :dawn }
  for _ in 0..90 * ticks_per_second {
    if night.number == 0 { night.step(Census { roosting: 95, flying: 5 }) }
  }

  expect (night.number, night.hour) == (1, :dusk)
}

test "day doesn't come while much of the colony is kept from its roost" {
  var night = Night { hour: :dawn }
  for _ in 0..90 * ticks_per_second { night.step(Census { roosting: 50, flying: 50 }) }
  expect night.hour == :dawn
}

test "stragglers that keep straying out of the valley don't hold up the next dusk either" {
  var night = Night { hour: :dawn }
  for tick in 0..90 * ticks_per_second {
    afield = if tick % ticks_per_second < 30 { 1 } else { 0 }
    if night.number == 0 {
      night.step(Census { roosting: 95, flying: 5 - afield, afield })
    }
  }

  expect (night.number, night.hour) == (1, :dusk)
}
