test "the eleventh branch takes the place of the first" {
  var thicket = Thicket()
  for k in 0..11 { thicket.hang(vec2(F32(k) * 20, 50)) }
  expect thicket.number_at(vec2(0, 50)) is none
  expect thicket.number_at(vec2(20, 50)) == 1
  expect thicket.number_at(vec2(200, 50)) == 10
}
