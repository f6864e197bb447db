import shading { vec2 }
import ../rules/calls { ticks_per_second }
import ../rules/pitch { Song, kilohertz }
import ./fixtures { first_reach, percent_in_reach, play_to }
import ./land
import ./night { Hour }

test "a lone bat finds its way out by ear, and has no reason to change pitch" {
  var colony = Colony(size: 1)
  while colony.census().afield == 0 and colony.now < 35 * ticks_per_second { colony.step() }
  bat = colony.bats[0]
  expect (bat.errand, bat.band) == (:afield, 0)
  expect bat.flight.at.x > land.size.x
}

test "a crowd jams itself, takes up every band, pays for every call, and all gets out" {
  var colony = Colony(size: 150), masked = 0, bill = 0, got_out = Set<Int>()
  for _ in 0..45 * ticks_per_second {
    colony.step()
    masked += colony.soundings.sum(sounding => sounding.masked)
    for bat in colony.bats {
      if bat.errand == :afield { got_out.add(bat.index) }
      if bat.awaited is some(call) and call.tick == colony.now { bill += call.voice.cost }
    }
  }

  expect masked > 1000
  expect Set.of(colony.bats.map(bat => bat.band)).size == 6
  expect colony.bats.sum(bat => bat.store.spent) == bill
  expect got_out.size == 150
}

test "night after night, by every route, the whole colony comes home" {
  var colony = Colony(size: 150), hours: List<Hour> = [:dusk]
  while colony.night.number < 3 {
    colony.step()
    if hours.last() == colony.night.hour { continue }
    hours.push(colony.night.hour)
    if colony.night.hour == :day { expect colony.census() == Census { roosting: 150 } }
  }

  expect hours[..5] == [:dusk, :midnight, :dawn, :day, :dusk]
}

// How many of 300 bats fly through the place where a branch would hang, on their way out.
fn crossings(is_hung: Bool) -> Int {
  var colony = Colony(size: 300), crossed = Set<Int>()
  place = vec2(96, 79)
  if is_hung { colony.air.thicket.hang(place) }
  for _ in 0..20 * ticks_per_second {
    colony.step()
    for bat in colony.bats {
      if (bat.flight.at - place).length() < 2.5 { crossed.add(bat.index) }
    }
  }

  crossed.size
}

test "the stream parts round a branch" {
  expect crossings(false) > 150
  expect crossings(true) < 5
}

test "moths draw bats out of the stream, and feed the ones that catch them" {
  var colony = Colony(size: 300), caught = 0
  play_to(edit colony, 10)
  fed_before = colony.bats.sum(bat => bat.store.eaten)
  colony.air.swarm.release(vec2(118, 94), 20)
  for _ in 0..15 * ticks_per_second {
    colony.step()
    caught += colony.catches.size
  }

  expect caught >= 10 and caught == colony.air.swarm.eaten
  expect caught * 150 < colony.bats.sum(bat => bat.store.eaten) - fed_before <= caught * 250
}

// This once drove the stream into the trees, where the bats piled up and jammed each other for
// good. A unit farther in, it left one in the chamber for five minutes.
test "branches across the mouth don't strand a crowd" {
  set_time_limit(5m)
  (first, seconds) = each((72, 130), (71, 200))
  var colony = Colony(size: 1500)
  colony.rush = 70
  for x in [first, first + 7] { colony.air.thicket.hang(vec2(F32(x), 80)) }
  colony.step()
  while colony.night.hour == :dusk or colony.bats.any(bat => bat.errand == :leaving) {
    colony.step()
    expect colony.now < seconds * ticks_per_second
  }
}

test "the whole colony comes home, though the rush is turned right down late in the dawn" {
  set_time_limit(2m)
  var colony = Colony(size: 1000)
  colony.rush = 70
  while colony.night.hour != :day {
    if colony.night.hour == :dawn and colony.census().afield < 150 { colony.rush = 2 }
    colony.step()
  }

  expect colony.census() == Census { roosting: 1000 }
}

// Branches at the valley's edge turn some bats back, and each is soon the next to set off for home.
test "a bat that comes back from the fields gets no echo of a call that it made elsewhere" {
  var colony = Colony(size: 150), turned_back = 0
  while colony.night.hour != :dawn { colony.step() }
  for y in [30, 36, 42, 48, 54] { colony.air.thicket.hang(vec2(204, F32(y))) }
  for _ in 0..20 * ticks_per_second {
    homing = colony.bats.filter(bat => bat.errand == :returning).map(bat => bat.index)
    colony.step()
    turned_back += homing.count(index => colony.bats[index].errand == :afield)

    // A bat flies less than three units while it listens.
    for sounding in colony.soundings {
      expect (colony.bats[sounding.call.caller].flight.at - sounding.call.from).length() < 4
    }
  }

  expect turned_back > 10
}

test "a bat lands only while it hears rock, even in the crush at dawn" {
  set_time_limit(2m)
  var colony = Colony(size: 1000), landed = 0
  colony.rush = 70
  while colony.night.hour != :day {
    homing = colony.bats.filter_map(bat => if bat.errand == :returning { bat.index } else { none })
    colony.step()
    for index in homing {
      bat = colony.bats[index]
      if bat.errand != :roosting { continue }
      expect bat.picture.recall(:rock, colony.now) is not none
      landed += 1
    }
  }

  expect landed == 1000
}

// A branch is wider than the throat, and bats shy from it, so they get in a few at a time.
test "with branches across the mouth, nine in ten still get home, and the next dusk comes" {
  set_time_limit(3m)
  var colony = Colony(size: 500)
  while colony.night.hour != :dawn { colony.step() }
  for x in [72, 79] { colony.air.thicket.hang(vec2(F32(x), 80)) }
  deadline = colony.now + 300 * ticks_per_second
  while colony.night.number == 0 {
    colony.step()
    expect colony.now < deadline
  }

  expect colony.census().roosting >= 450
}

// Plays on until every bat has flown out, and returns how many of them left by the left edge.
fn Colony.count_lost_behind_hill(edit self) -> Int {
  var lost = 0
  while @night.hour == :dusk or @bats.any(bat => bat.errand == :leaving) {
    outbound = @bats.filter_map(bat => if bat.errand == :leaving { bat.index } else { none })
    @step()
    for index in outbound {
      if @bats[index].errand == :afield and @bats[index].flight.at.x < 0 { lost += 1 }
    }

    expect @night.number == 0
  }

  lost
}

test "one branch in the chamber doesn't send the colony out by the left edge" {
  set_time_limit(12m)
  var colony = Colony()
  play_to(edit colony, 12)
  colony.air.thicket.hang(each(vec2(30, 52), vec2(20, 61), vec2(34, 76)))
  expect colony.count_lost_behind_hill() < 30
}

test "the highest rush doesn't send the colony out by the left edge" {
  set_time_limit(6m)
  var colony = Colony()
  colony.rush = 70
  expect colony.count_lost_behind_hill() < 10
}

test "at the highest rush, the rest wait while 1,500 are in the air, and dusk still ends" {
  set_time_limit(6m)
  var colony = Colony(), most = 0
  colony.rush = 70
  while colony.night.hour == :dusk {
    before = colony.census()
    colony.step()
    after = colony.census()
    if before.flying >= 1500 { expect after.roosting == before.roosting }
    most = max(most, after.flying)
    expect colony.now < 200 * ticks_per_second
  }

  expect 1500 <= most <= 1501
}

test "whatever pitch a bat went to sleep at, its first call of the next dusk is at 25 kHz" {
  var colony = Colony(size: 300), first_calls = Map<Int, Int>()
  while colony.night.number == 0 { colony.step() }
  expect colony.bats.count(bat => kilohertz(bat.band) != 25) > 150
  while colony.night.hour == :dusk {
    for bat in colony.bats {
      if bat.is_flying() and not first_calls.has(bat.index) and bat.awaited is some(call) {
        expect call.tick == colony.now
        first_calls[bat.index] = kilohertz(call.band)
      }
    }

    colony.step()
  }

  expect first_calls.values() == List.filled(300, 25)
}

test "left alone, all 3,000 get home, and day comes after about three minutes" {
  set_time_limit(6m)
  var colony = Colony()
  while colony.night.hour != :day { colony.step() }
  expect colony.census() == Census { roosting: 3000 }
  expect 160 * ticks_per_second <= colony.now <= 200 * ticks_per_second
}

// Any change to the land or to how a bat flies will move these figures, and no other change should.
test "with no chorus and no sending, a night goes exactly as it was recorded" {
  var colony = Colony(size: 300)
  colony.air.thicket.hang(vec2(96, 79))
  colony.air.swarm.release(vec2(118, 94), 20)
  while colony.night.number == 0 { colony.step() }
  places =
    colony.bats.sum(bat => (bat.flight.at.x * 1000 + bat.flight.at.y * 1000).to_int_clamped())
  expect (colony.now, places) == (4224, 24_973_115)
  expect (colony.bats.sum(bat => bat.store.spent), colony.bats.sum(bat => bat.band))
    == (147_644, 750)
}

test "with no chorus, about half of the bats on the first reach are in the low bands" {
  set_time_limit(3m)
  var colony = Colony()
  play_to(edit colony, 25)
  expect 40 < percent_in_reach(edit colony, 55, (bat, _) => bat.band < 3) < 60
}

test "a chorus turns its reach of the river to the other bands, and the night still ends" {
  set_time_limit(12m)
  (song, lowest) = each((Song.low, 0), (Song.high, 3))
  var colony = Colony()
  play_to(edit colony, 20)
  colony.air.crickets.set_down(song, first_reach)
  play_to(edit colony, 25)
  expect percent_in_reach(edit colony, 55, (bat, _) => lowest <= bat.band < lowest + 3) < 30

  while colony.night.number == 0 {
    colony.step()
    expect colony.now < 400 * ticks_per_second
  }

  expect colony.census().roosting >= 2700 and colony.night.hour == :dusk
  expect colony.air.crickets.choruses.map(chorus => chorus.at) == [first_reach]
}
