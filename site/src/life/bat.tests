import math
import ../rules/hearing { Received, Source }
import ../rules/pitch { Song, kilohertz }
import ../rules/samples { received }
import ./air { Air }
import ./fixtures

// The bat hears these echoes, and finds the top band the least crowded.
fn Bat.hear(edit self, echoes: List<Received>, now: Tick) {
  sounding = fixtures.sounding(echoes, band: @band, tick: now, crowding: [9, 9, 9, 9, 9, 0])
  @listen(sounding, Flyway.outward(0), now)
}

fn Bat.fly_alone(edit self, route: Flyway, ticks: Int) {
  var quiet = Air()
  for now in 0..ticks {
    if not @is_flying() { return }
    @fly(quiet.land, edit quiet.thicket, now)
    @land_if_home(route, now)
    if @finished_call(now) is some(call) { @listen(quiet.sound(call, @body()), route, now) }
    _ = @call(now)
  }
}

test "a stale bat tries a new pitch, then follows or spreads out, until it hears far again" {
  (index, second_resort) = each((0, Tactic.follow), (1, Tactic.spread_out))
  var bat = Bat(index)
  bat.hear([received(:wing, vec2(2, 0))], 10)
  expect (bat.band, bat.intent.tactic) == (1, :shift_pitch)
  bat.hear([], 20)
  expect (bat.band, bat.intent.tactic) == (2, second_resort)
  bat.hear([received(:rock, vec2(40, 0))], 30)
  expect (bat.band, bat.intent.tactic) == (2, :cruise)
}

// The pitch after each listening of a lone bat that gets no echo, 10 units from each chorus.
fn pitches_among(songs: [Song], band: Band) -> List<Int> {
  at = vec2(140, 60)
  var air = Air(), pitches = List<Int>()
  var bat = Bat { ..Bat(0), band, flight: Flight { at, heading: vec2(1, 0) } }
  for k, song in songs { air.crickets.set_down(song, at + vec2(F32(k) * 20 - 10, 0)) }
  for now in 0..150 by 30 {
    sounding = air.sound(bat.call(now) else panic("a call is due"), bat.body())
    bat.listen(Sounding { ..sounding, received: [] }, Flyway.outward(0), now + listening_ticks)
    expect bat.picture == Picture()
    pitches.push(kilohertz(bat.band))
  }

  pitches
}

test "a stale bat moves out of a song's bands, and keeps its pitch between two songs" {
  expect pitches_among([:low], 0) == [30, 35, 40, 40, 40]
  expect pitches_among([:high], 5) == [45, 40, 35, 35, 35]
  for band in 0..6 {
    expect pitches_among([:low, :high], band) == List.filled(5, kilohertz(band))
  }
}

test "a bat shouts when it hears nothing, and whispers when it's weary" {
  var bat = Bat(0)
  expect bat.call(0)?.voice == :shout
  bat.hear([received(:rock, vec2(40, 0))], 20)
  expect bat.call(20)?.voice == :search
  bat.store = Store(59)
  expect bat.call(40)?.voice == :whisper
}

test "a bat with an empty store is silent until it blunders into something to eat" {
  var bat = Bat { ..Bat(0), errand: :leaving, store: Store(0) }
  bat.flight = Flight { at: vec2(118, 90), heading: vec2(0, 1) }
  bat.fly_alone(Flyway.outward(0), 120)
  expect (bat.store.spent, bat.flight.heading) == (0, vec2(0, 1))
  bat.fly_alone(Flyway.outward(0), 120)
  expect bat.store.eaten == 100 and bat.store.spent > 0
}

test "a bat that misses the mouth and strays over the hill still gets home" {
  route = Flyway.homeward(0)
  mark = each(route.mark_at_mouth(), route.marks.size - 1)
  var bat = Bat { ..Bat(1), errand: :returning, bearings: Bearings(mark: mark, home: perch_of(1)) }
  bat.flight = Flight { at: vec2(55, 28), heading: vec2(-1, 0) }
  bat.fly_alone(route, 1500)
  expect bat.errand == :roosting
}

// Branches across the mouth once left a few such bats flying at the chamber's wall for minutes.
test "a bat that has blundered back into the cave gets out again, from any part of its route" {
  route = Flyway.outward(each(0..3))
  mark = each(72, 84, 96, 112, 124)
  var bat = Bat { ..Bat(each(0..3)), errand: :leaving, bearings: Bearings(mark: mark) }
  bat.flight = Flight { at: vec2(51, 52), heading: vec2(1, 0) }
  bat.fly_alone(route, 10 * ticks_per_second)
  expect bat.flight.at.x > land.mouth.x
}

// A bat that's jammed is carried along by the rest, so its last mark may be anywhere on its route.
test "outside the cave, an outbound bat that hears rock makes for the fields, whatever its last mark" {
  set_time_limit(3m)
  night = each(0..3)
  (route, ground) = (Flyway.outward(night), Land())
  var lost = List<(Int, Vec2)>()
  for mark in 0..route.marks.size {
    for k in 0..4 {
      seed = ((night * 200 + mark) * 4 + k) * 3
      at = vec2(random(seed), random(seed + 1)) * (land.size - 20) + 10
      if ground.touches(at) or land.cave_distance(at) < 2.5 or at.y > 85 { continue }
      var bat = Bat { ..Bat(mark), errand: :leaving, bearings: Bearings(mark: mark) }
      bat.flight = Flight { at, heading: direction(random(seed + 2) * math.tau) }
      bat.fly_alone(route, 40 * ticks_per_second)

      // High in the sky a bat may hear nothing, and then it can drift out by any edge.
      has_drifted = bat.flight.pace == steering.slowest
      if bat.is_flying() or not (bat.flight.at.x > land.size.x or has_drifted) {
        lost.push((mark, at))
      }
    }
  }

  expect lost == []
}

test "a bat that's cornered under a tree finds its way out" {
  route = Flyway.outward(0)
  at = each(vec2(104, 104), vec2(108, 104), vec2(151, 102), vec2(156, 102), vec2(178, 100))
  mark = route.marks.find_where(place => place.x > at.x - 8) else panic("the route passes over")
  var bat = Bat { ..Bat(each(0..4)), errand: :leaving, bearings: Bearings(mark: mark) }
  bat.flight = Flight { at, heading: vec2(0, -1) }
  bat.fly_alone(route, 2700)
  expect bat.errand == :afield
}

test "a bat takes its bearings from a rock's echo, and from no other kind" {
  source = each(Source.all)
  var bat = Bat(1)
  bat.wake(Flyway.outward(0))
  before = copy bat
  bat.hear([received(source, vec2(20, 0))], 10)
  expect (bat.intent.way != before.intent.way) == (source == :rock)
  expect (bat.bearings != before.bearings) == (source == :rock)
}

test "a deaf bat flies straight into a branch that a hearing one goes round" {
  is_deaf = each(true, false)
  var air = Air(), bat = Bat { ..Bat(1), errand: :leaving }, nearest: F32 = 100
  air.thicket.hang(vec2(140, 50))
  bat.flight = Flight { at: vec2(125, 50), heading: vec2(1, 0), pace: steering.fastest }
  for now in 0..150 {
    bat.fly(air.land, edit air.thicket, now)
    if not is_deaf and bat.finished_call(now) is some(call) {
      echoes = air.sound(call, bat.body()).received
      bat.hear(echoes.filter(heard => heard.echo.source == :branch), now)
    }

    _ = bat.call(now)
    nearest = min(nearest, air.thicket.branches[0].clearance(bat.flight.at))
  }

  expect (nearest < 0) == is_deaf and (bat.flight.heading == vec2(1, 0)) == is_deaf
}

test "a bat never calls again before it has heard its last call out" {
  expect Voice.all.all(voice => voice.pause >= listening_ticks)
}

test "a bat can't catch a moth that has taken the slot of the one that it heard" {
  was_released_first = each(true, false)
  var air = Air(), bat = Bat { ..Bat(0), store: Store(100) }, has_caught = false
  bat.intent.is_hungry = true
  if was_released_first { air.swarm.release(vec2(140, 50), 1) }
  air.stir(1)
  bat.hear([received(:moth, vec2(2, 0), index: 0)], 1)
  if not was_released_first { air.swarm.release(vec2(140, 50), 1) }
  for now in 2..=37 {
    air.stir(now)
    bat.flight.at = air.swarm.slots[0]?.at else break
    if bat.hunt(edit air.swarm, now) { has_caught = true }
  }

  expect has_caught == was_released_first
  expect bat.store.level == if was_released_first { 350 } else { 100 }
}
