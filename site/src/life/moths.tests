test "a moth can be caught only from close by, once it's too tired to dodge, and only once" {
  ground = Land()
  moth = Moth { at: vec2(140, 50), velocity: Vec2.zero(), whim: 0, dodges_left: 1 }
  var swarm = Swarm { slots: [moth], released: 1 }
  expect not swarm.snatch(0, moth.at)
  expect not swarm.snatch(0, moth.at)
  for _ in 0..90 { swarm.flutter(ground) }

  at = swarm.slots[0]?.at else panic("the moth is still there")
  expect not swarm.snatch(0, at + vec2(2, 0))
  expect swarm.snatch(0, at)
  expect not swarm.snatch(0, at)
}

test "the air holds 120 moths, which keep out of the rock and leave in the end" {
  var swarm = Swarm()
  ground = Land()
  swarm.release(land.mouth, 200)
  expect swarm.aloft() == 120
  for _ in 0..2 * stay_ticks {
    swarm.flutter(ground)
    expect not swarm.slots.any(slot => slot is some(moth) and ground.clearance(moth.at) < -0.3)
  }

  expect (swarm.aloft(), swarm.escaped) == (0, 120)
}
