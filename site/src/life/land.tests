test "the chamber and the sky are open, and the hill and the ground are solid" {
  land = Land()
  expect [chamber, mouth, vec2(140, 40)].all(at => land.clearance(at) > 3)
  expect [vec2(64, 60), vec2(30, 30), vec2(140, 120), vec2(153, 94)].all(
    at => land.clearance(at) < 0
  )
}

test "the throat is the one way through the cliff, and it's narrow" {
  land = Land()
  var gap = List<Int>()
  for y in 55..130 {
    if land.clearance(vec2(68, F32(y))) > 0 { gap.push(y) }
  }

  expect 6 <= gap.size <= 11
  expect gap[gap.size - 1] - gap[0] == gap.size - 1
}

test "a creature that flies into the ground is kept above it" {
  land = Land()
  var at = vec2(141, 100)
  for _ in 0..60 { at = land.keep_out(at + vec2(0, 0.33)) }
  expect 0 < land.clearance(at) < 0.5
}
