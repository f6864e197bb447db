import shading { vec2 }
import ../rules/calls { ticks_per_second }
import ../rules/pitch { Band, Song, kilohertz }
import ../rules/samples
import ./colony { Colony }

// A bat that's flying east, high over the valley.
const flyer = Body { index: 0, at: vec2(140, 60), heading: vec2(1, 0) }

test "in silence a bat hears the land, and the wing ahead but not the one behind" {
  var air = Air()
  air.add_wing(flyer)
  air.add_wing(Body { ..flyer, index: 1, at: vec2(144, 60) })
  air.add_wing(Body { ..flyer, index: 2, at: vec2(138, 60) })
  air.carry(samples.call(0, 0, from: flyer.at))
  sounding = air.sound(samples.call(0, 0, from: flyer.at), flyer)
  echoes = sounding.received.map(heard => heard.echo)
  rocks = echoes.filter(echo => echo.source == :rock)

  expect sounding.masked == 0
  expect echoes.filter(echo => echo.source == :wing).map(echo => echo.index) == [1]
  expect rocks.size >= 2 and rocks.all(echo => air.land.clearance(echo.at).abs() < 0.6)
}

test "neighbors drown out a bat's echoes in their own band, and not in a distant one" {
  var air = Air()
  for tick in 0..listening_ticks {
    air.carry(samples.call(0, tick, caller: 1 + tick, from: flyer.at))
  }

  air.begin_tick(listening_ticks)
  jammed = air.sound(samples.call(0, 0, from: flyer.at), flyer)
  expect jammed.received.is_empty() and jammed.masked >= 2
  expect air.sound(samples.call(3, 0, from: flyer.at), flyer).received.size == jammed.masked
}

test "a moth behind a rock gives no echo" {
  var air = Air()
  air.swarm.release(vec2(138, 102), 1)
  air.swarm.release(vec2(124, 84), 1)
  sounding = air.sound(samples.call(0, 0, from: flyer.at), Body { ..flyer, at: vec2(118, 102) })
  heard = sounding.received.filter(received => received.echo.source == :moth)
  expect heard.map(received => received.echo.index) == [1]
}

test "a call at the very end of its ring still masks an echo that comes back at once" {
  var air = Air()
  air.carry(samples.call(0, 99, caller: 1, from: flyer.at))
  for now in 100..=108 { air.begin_tick(now) }
  air.add_wing(Body { ..flyer, index: 1, at: vec2(144, 60) })
  sounding = air.sound(samples.call(0, 100, from: flyer.at), flyer)
  expect sounding.masked == 1 and sounding.received.all(heard => heard.echo.source == :rock)
}

// The pitches at which a lone bat gets a rock's echo back, when it's this far from a Low chorus.
fn pitches_that_hear(to_chorus: F32, to_rock: F32) -> List<Int> {
  var air = Air(), pitches = List<Int>()
  air.crickets.set_down(:low, flyer.at + vec2(to_chorus, 0))
  for band in 0..6 {
    call = samples.call(band, 0, from: flyer.at)
    din = air.din(call, air.sound(call, flyer).choruses)
    echo = acoustics.echo(call, :rock, flyer.at + vec2(0, to_rock), vec2(0, -1), to_rock)
    if din.receive(echo) is not none { pitches.push(kilohertz(band)) }
  }

  pitches
}

test pitches_that_hear {
  10, 20   => [45, 50]
  10, 6    => [40, 45, 50]
  30, 20   => [25, 30, 35, 40, 45, 50]
  30, 6    => [25, 30, 35, 40, 45, 50]
  29.9, 20 => [40, 45, 50]
}

test "a spire blocks a song, and a branch doesn't" {
  var air = Air()
  air.crickets.set_down(:low, vec2(123, 101))
  air.thicket.hang(vec2(123, 93))

  // It's where the bat called from that counts, and not where it has got to.
  (above, behind) = (vec2(123, 85), vec2(138, 101))
  heard = air.sound(samples.call(0, 0, from: above), Body { ..flyer, at: behind })
  expect heard.choruses == air.crickets.choruses and heard.crowding == [1020, 1020, 1020, 0, 0, 0]
  unheard = air.sound(samples.call(0, 0, from: behind), Body { ..flyer, at: above })
  expect unheard.choruses == [] and unheard.crowding == [0; 6]
}

// A plain model of what a bat hears of others. It looks through every call that was ever made, and
// shares no code with Din or Buckets. Each call that it returns comes with its loudness.
fn calls_in_earshot(own: Call, made: [Call]) -> List<(Call, Int)> {
  made.filter_map(other => {
    distance = (other.from - own.from).length()
    if other.caller == own.caller or distance >= 13 { return none }
    (other, Int(acoustics.overheard(other, distance)))
  })
}

fn rings_at(call: Call, tick: Int) -> Bool { tick == call.tick or tick == call.tick + 1 }

fn plain_noise(own: Call, others: [(Call, Int)], delay: Int) -> Int {
  others.sum(((other, loudness)) => {
    if not rings_at(other, own.tick + delay) { return 0 }
    if other.band == own.band { return loudness }
    if other.band == own.band - 1 or other.band == own.band + 1 { loudness / 8 } else { 0 }
  })
}

fn plain_crowding(own: Call, others: [(Call, Int)], band: Int) -> Int {
  others.sum(((other, loudness)) => {
    is_overheard = rings_at(other, own.tick) or own.tick <= other.tick < own.tick + 8
    if other.band == band and is_overheard { loudness } else { 0 }
  })
}

// The model's song is 30 ordinary calls in each of its bands, which ring at this tick.
fn song_as_calls(own: Call, chorus: Chorus, tick: Int) -> List<(Call, Int)> {
  bands: List<Band> = if chorus.song == :low { [0, 1, 2] } else { [3, 4, 5] }
  bands.map(band => {
    call = samples.call(band, tick, caller: -1)
    (call, 30 * acoustics.overheard(call, (chorus.at - own.from).length()))
  })
}

// A small colony that's pouring through the mouth, with a branch and some moths in its way. `made`
// gets every call.
fn busy_colony(edit made: List<Call>) -> Colony {
  var crowd = Colony(size: 200)
  crowd.air.thicket.hang(vec2(96, 79))
  crowd.air.swarm.release(vec2(82, 80), 30)
  for _ in 0..5 * ticks_per_second { step_noting_calls(edit crowd, edit made) }
  crowd
}

fn step_noting_calls(edit crowd: Colony, edit made: List<Call>) {
  crowd.step()
  for bat in crowd.bats {
    if bat.awaited is some(call) and call.tick == crowd.now { made.push(call) }
  }
}

test "in a crowd, each call brings back just the echoes that are louder than a plain model's noise" {
  var made = List<Call>(), masked = 0, received = 0
  var crowd = busy_colony(edit made)
  for _ in 0..ticks_per_second {
    step_noting_calls(edit crowd, edit made)
    due = made.filter(call => call.tick == crowd.now - 8 and crowd.bats[call.caller].is_flying())
    expect crowd.soundings.map(sounding => sounding.call) == due

    silence = Air { ..crowd.air, calls: Buckets.new() }
    for sounding in crowd.soundings {
      own = sounding.call
      others = calls_in_earshot(own, made)
      echoes = silence.sound(own, crowd.bats[own.caller].body()).received.map(heard => heard.echo)
      louder = echoes.filter(echo => echo.strength > plain_noise(own, others, echo.delay))
      expect sounding.received.map(heard => heard.echo) == louder
      expect sounding.masked == echoes.size - louder.size
      expect every band in 0..6 { sounding.crowding[band] == plain_crowding(own, others, band) }
      masked += sounding.masked
      received += louder.size
    }
  }

  expect masked > 1000 and received > 1000
}

test "in a crowd, songs add to a plain model's noise and crowding, and give no echo" {
  var made = List<Call>(), heard_counts = Set<Int>()
  var crowd = busy_colony(edit made)
  for (song, x, y) in [(Song.low, 78, 68), (:high, 90, 80), (:low, 110, 70)] {
    crowd.air.crickets.set_down(song, vec2(F32(x), F32(y)))
  }

  for _ in 0..ticks_per_second {
    step_noting_calls(edit crowd, edit made)
    silence = Air { ..crowd.air, calls: Buckets.new(), crickets: Crickets() }
    for sounding in crowd.soundings {
      own = sounding.call
      for chorus in crowd.air.crickets.choruses {
        is_near = (chorus.at - own.from).length() < 30
        if is_near and is_open(silence.land, own.from, chorus.at, 0.3) {
          expect sounding.choruses.has(chorus)
        } else if not is_near or not is_open(silence.land, own.from, chorus.at, -0.3) {
          expect not sounding.choruses.has(chorus)
        }
      }

      heard_counts.add(sounding.choruses.size)
      calls_heard = calls_in_earshot(own, made)
      others = List.filled_by(8, delay => {
        calls_heard
          + sounding.choruses.flat_map(chorus => song_as_calls(own, chorus, own.tick + delay))
      })

      echoes = silence.sound(own, crowd.bats[own.caller].body()).received.map(heard => heard.echo)
      louder =
        echoes.filter(echo => echo.strength > plain_noise(own, others[echo.delay], echo.delay))
      expect sounding.received.map(heard => heard.echo) == louder
      expect sounding.masked == echoes.size - louder.size
      expect every band in 0..6 {
        sounding.crowding[band] == plain_crowding(own, others[0], band)
      }
    }
  }

  expect heard_counts.size == 4
}

// Whether a line stays out of the rock, give or take the corners that a ray may cut.
fn is_open(ground: Land, from: Vec2, to: Vec2, margin: F32) -> Bool {
  every k in 0..=40 { ground.clearance(from.mix(to, F32(k) / 40)) > margin }
}

// Whether something small that's here surely echoes, or none if it's too near the rock to say.
fn should_echo(ground: Land, ear: Body, at: Vec2, range: F32) -> Bool? {
  if (at - ear.at).dot(ear.heading) <= 0 or (at - ear.at).length() >= range { return false }
  if not is_open(ground, ear.at, at, -0.7) { return false }
  if is_open(ground, ear.at, at, 0.5) { true } else { none }
}

fn is_where_it_says(echo: Echo, crowd: Colony) -> Bool {
  match echo.source {
    :rock => crowd.air.land.clearance(echo.at).abs() < 0.7
    :branch => crowd.air.thicket.branches[0].clearance(echo.at).abs() < 0.7
    :wing => crowd.bats[echo.index].is_flying() and crowd.bats[echo.index].flight.at == echo.at
    :moth => crowd.air.swarm.slots[echo.index]?.at == echo.at
  }
}

test "every echo comes from something that's there, and each wing and moth ahead gives one" {
  var made = List<Call>(), sources = Set<Source>()
  var crowd = busy_colony(edit made)
  for _ in 0..ticks_per_second {
    crowd.step()
    silence = Air { ..crowd.air, calls: Buckets.new() }
    for sounding in crowd.soundings {
      ear = crowd.bats[sounding.call.caller].body()
      echoes = silence.sound(sounding.call, ear).received.map(heard => heard.echo)
      for echo in echoes {
        expect is_where_it_says(echo, crowd) and is_open(silence.land, ear.at, echo.at, -0.7)
        expect (echo.distance - (echo.at - ear.at).length()).abs() < 0.01
        sources.add(echo.source)
      }

      for bat in crowd.bats {
        if not bat.is_flying() { continue }
        should = should_echo(silence.land, ear, bat.flight.at, 6) else continue
        expect echoes.any(echo => echo.source == :wing and echo.index == bat.index) == should
      }

      for index, slot in silence.swarm.slots {
        should = should_echo(silence.land, ear, slot?.at else continue, 30) else continue
        expect echoes.any(echo => echo.source == :moth and echo.index == index) == should
      }
    }
  }

  expect sources.size == 4
}
