import ./samples

// Whether an echo gets through to a bat that called in band 2 at tick 100, when another's call of
// loudness 80 reaches it at tick 103.
fn is_heard(other_band: Band, delay: Delay, strength: Loudness) -> Bool {
  var din = Din(samples.call(2, 100))
  din.overhear(samples.call(other_band, 103), 80)
  din.receive(samples.echo(delay, strength)) is not none
}

test is_heard {
  2, 3, 80 => false
  2, 3, 81 => true
  // The faintest echo is heard just before the other call, and just after it.
  2, 2, 1  => true
  2, 4, 1  => false
  2, 5, 1  => true
  // The next band leaks a little, and the one beyond it not at all.
  3, 3, 10 => false
  3, 3, 11 => true
  4, 3, 1  => true
}

test "only the calls that overlap a bat's listening crowd their bands" {
  var din = Din(samples.call(2, 100))
  for (band, tick) in [(0, 98), (1, 99), (4, 103), (4, 107), (5, 108)] {
    din.overhear(samples.call(band, tick), 10)
  }

  expect din.crowding == [0, 10, 0, 0, 20, 0]
}
