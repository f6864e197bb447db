test "the tally gives the share that's masked, and none once all has gone quiet" {
  var tally = EchoTally()
  tally.add_tick(10, 30)
  expect tally.percent_masked() == 75
  for _ in 0..300 { tally.add_tick(0, 0) }
  expect tally.percent_masked() is none
}
