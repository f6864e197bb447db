import ./land

fn Colony.run(edit self, seconds: Int) {
  for _ in 0..seconds * ticks_per_second { @step() }
}

test "a lone bat finds its way out by ear, and has no reason to change pitch" {
  var colony = Colony(size: 1)
  colony.run(35)
  bat = colony.bats[0]
  expect (bat.errand, bat.band) == (:afield, 0)
  expect bat.flight.at.x > land.size.x
}

test "a crowd jams itself, takes up every band, pays for every call, and all gets out" {
  var colony = Colony(size: 150), masked = 0, bill = 0
  for _ in 0..45 * ticks_per_second {
    colony.step()
    masked += colony.soundings.sum(sounding => sounding.masked)
    for bat in colony.bats {
      if bat.awaited is some(call) and call.tick == colony.now { bill += call.voice.cost }
    }
  }

  expect masked > 1000
  expect Set.of(colony.bats.map(bat => bat.band)).size == 6
  expect colony.bats.sum(bat => bat.store.spent) == bill
  expect colony.bats.count(bat => bat.errand == :afield) == 150
}
