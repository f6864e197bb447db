import shading { vec2 }

test "the tally gives the share that's masked, and none once all has gone quiet" {
  var tally = EchoTally()
  tally.add_tick(10, 30)
  expect tally.percent_masked() == 75
  for _ in 0..300 { tally.add_tick(0, 0) }
  expect tally.percent_masked() is none
}

test "a bat's card says that it hears nothing, or is hunting, just when it is" {
  var crowd = Colony(size: 300), seen = Set<Doing>()
  sight = Sight(300)
  crowd.air.swarm.release(vec2(84, 80), 40)
  for _ in 0..480 {
    crowd.step()
    for bat in crowd.bats {
      if not bat.is_flying() { continue }
      card = BatReport(bat, crowd, sight, Camera())
      has_moth = bat.picture.recall(:moth, crowd.now) is not none
      expect (card.doing == :groping) == bat.picture.is_blank(crowd.now)
      expect (card.doing == :hunting) == (has_moth and bat.intent.is_hungry)
      if card.doing is :flying(tactic) { expect tactic == bat.intent.tactic }
      seen.add(card.doing)
    }
  }

  expect seen.size == 6
}

fn is_said_to_sleep(colony: Colony) -> Bool {
  Report(colony, EchoTally(), Sight(colony.bats.size), Camera()).is_asleep
}

test "a day that comes with a bat still out turns to sleep as that one lands" {
  var colony = Colony(size: 10)

  // The last bat is kept circling low in the chamber.
  while colony.night.hour != :day {
    last = colony.bats[9]
    if last.errand == :returning and last.flight.at.x < 55 { colony.send(9, vec2(38, 74)) }
    colony.step()
  }

  expect colony.census().flying == 1
  while colony.bats[9].is_flying() {
    expect not is_said_to_sleep(colony)
    colony.send(9, colony.bats[9].perch)
    colony.step()
  }

  expect colony.night.hour == :day and is_said_to_sleep(colony)
  while colony.night.hour == :day { colony.step() }
  expect not is_said_to_sleep(colony)
}
