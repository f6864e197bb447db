import shading { vec2 }
import ../rules/calls { ticks_per_second }
import ../rules/energy { Store }
import ../rules/pitch { Band }
import ./colony { Colony }

// A bat that's flying east, high over the valley.
const flyer = Body { index: 0, at: vec2(140, 60), heading: vec2(1, 0) }

fn call_from(caller: Int, band: Band, tick: Tick) -> Call {
  var store = Store(100)
  calls.make(edit store, caller, :search, band, flyer.at, tick) else panic("the store can pay")
}

test "in silence a bat hears the land, and the wing ahead but not the one behind" {
  var air = Air()
  air.add_wing(flyer)
  air.add_wing(Body { ..flyer, index: 1, at: vec2(144, 60) })
  air.add_wing(Body { ..flyer, index: 2, at: vec2(138, 60) })
  air.carry(call_from(0, 0, 0))
  sounding = air.sound(call_from(0, 0, 0), flyer)
  echoes = sounding.received.map(heard => heard.echo)
  rocks = echoes.filter(echo => echo.source == :rock)

  expect sounding.masked == 0
  expect echoes.filter(echo => echo.source == :wing).map(echo => echo.index) == [1]
  expect rocks.size >= 2 and rocks.all(echo => air.land.clearance(echo.at).abs() < 0.6)
}

test "neighbors drown out a bat's echoes in their own band, and not in a distant one" {
  var air = Air()
  for tick in 0..listening_ticks { air.carry(call_from(1 + tick, 0, tick)) }
  air.begin_tick(listening_ticks)
  jammed = air.sound(call_from(0, 0, 0), flyer)
  expect jammed.received.is_empty() and jammed.masked >= 2
  expect air.sound(call_from(0, 3, 0), flyer).received.size == jammed.masked
}

test "a moth behind a rock gives no echo" {
  var air = Air()
  air.swarm.release(vec2(138, 102), 1)
  air.swarm.release(vec2(124, 84), 1)
  sounding = air.sound(call_from(0, 0, 0), Body { ..flyer, at: vec2(118, 102) })
  heard = sounding.received.filter(received => received.echo.source == :moth)
  expect heard.map(received => received.echo.index) == [1]
}

test "a call at the very end of its ring still masks an echo that comes back at once" {
  var air = Air()
  air.carry(call_from(1, 0, 99))
  for now in 100..=108 { air.begin_tick(now) }
  air.add_wing(Body { ..flyer, index: 1, at: vec2(144, 60) })
  sounding = air.sound(call_from(0, 0, 100), flyer)
  expect sounding.masked == 1 and sounding.received.all(heard => heard.echo.source == :rock)
}

// A plain model of what a bat hears of others. It looks through every call that was ever made, and
// shares no code with Din or Buckets. Each call that it returns comes with its loudness.
fn calls_in_earshot(own: Call, made: [Call]) -> List<(Call, Int)> {
  made.filter_map(other => {
    distance = (other.from - own.from).length()
    if other.caller == own.caller or distance >= 13 { return none }
    (other, Int(acoustics.overheard(other, distance)))
  })
}

fn rings_at(call: Call, tick: Int) -> Bool { tick == call.tick or tick == call.tick + 1 }

fn plain_noise(own: Call, others: [(Call, Int)], delay: Int) -> Int {
  others.sum(((other, loudness)) => {
    if not rings_at(other, own.tick + delay) { return 0 }
    if other.band == own.band { return loudness }
    if other.band == own.band - 1 or other.band == own.band + 1 { loudness / 8 } else { 0 }
  })
}

fn plain_crowding(own: Call, others: [(Call, Int)], band: Int) -> Int {
  others.sum(((other, loudness)) => {
    is_overheard = rings_at(other, own.tick) or own.tick <= other.tick < own.tick + 8
    if other.band == band and is_overheard { loudness } else { 0 }
  })
}

// A small colony that's pouring through the mouth, with a branch and some moths in its way. `made`
// gets every call.
fn busy_colony(edit made: List<Call>) -> Colony {
  var crowd = Colony(size: 200)
  crowd.air.thicket.hang(vec2(96, 79))
  crowd.air.swarm.release(vec2(82, 80), 30)
  for _ in 0..5 * ticks_per_second { step_noting_calls(edit crowd, edit made) }
  crowd
}

fn step_noting_calls(edit crowd: Colony, edit made: List<Call>) {
  crowd.step()
  for bat in crowd.bats {
    if bat.awaited is some(call) and call.tick == crowd.now { made.push(call) }
  }
}

test "in a crowd, each call brings back just the echoes that are louder than a plain model's noise" {
  var made = List<Call>(), masked = 0, received = 0
  var crowd = busy_colony(edit made)
  for _ in 0..ticks_per_second {
    step_noting_calls(edit crowd, edit made)
    due = made.filter(call => call.tick == crowd.now - 8 and crowd.bats[call.caller].is_flying())
    expect crowd.soundings.map(sounding => sounding.call) == due

    silence = Air { ..crowd.air, calls: Buckets.new() }
    for sounding in crowd.soundings {
      own = sounding.call
      others = calls_in_earshot(own, made)
      echoes = silence.sound(own, crowd.bats[own.caller].body()).received.map(heard => heard.echo)
      louder = echoes.filter(echo => echo.strength > plain_noise(own, others, echo.delay))
      expect sounding.received.map(heard => heard.echo) == louder
      expect sounding.masked == echoes.size - louder.size
      expect every band in 0..6 { sounding.crowding[band] == plain_crowding(own, others, band) }
      masked += sounding.masked
      received += louder.size
    }
  }

  expect masked > 1000 and received > 1000
}

// Whether a line stays out of the rock, give or take the corners that a ray may cut.
fn is_open(ground: Land, from: Vec2, to: Vec2, margin: F32) -> Bool {
  every k in 0..=40 { ground.clearance(from.mix(to, F32(k) / 40)) > margin }
}

// Whether something small that's here surely echoes, or none if it's too near the rock to say.
fn should_echo(ground: Land, ear: Body, at: Vec2, range: F32) -> Bool? {
  if (at - ear.at).dot(ear.heading) <= 0 or (at - ear.at).length() >= range { return false }
  if not is_open(ground, ear.at, at, -0.7) { return false }
  if is_open(ground, ear.at, at, 0.5) { true } else { none }
}

fn is_where_it_says(echo: Echo, crowd: Colony) -> Bool {
  match echo.source {
    :rock => crowd.air.land.clearance(echo.at).abs() < 0.7
    :branch => crowd.air.thicket.branches[0].clearance(echo.at).abs() < 0.7
    :wing => crowd.bats[echo.index].is_flying() and crowd.bats[echo.index].flight.at == echo.at
    :moth => crowd.air.swarm.slots[echo.index]?.at == echo.at
  }
}

test "every echo comes from something that's there, and each wing and moth ahead gives one" {
  var made = List<Call>(), sources = Set<Source>()
  var crowd = busy_colony(edit made)
  for _ in 0..ticks_per_second {
    crowd.step()
    silence = Air { ..crowd.air, calls: Buckets.new() }
    for sounding in crowd.soundings {
      ear = crowd.bats[sounding.call.caller].body()
      echoes = silence.sound(sounding.call, ear).received.map(heard => heard.echo)
      for echo in echoes {
        expect is_where_it_says(echo, crowd) and is_open(silence.land, ear.at, echo.at, -0.7)
        expect (echo.distance - (echo.at - ear.at).length()).abs() < 0.01
        sources.add(echo.source)
      }

      for bat in crowd.bats {
        if not bat.is_flying() { continue }
        should = should_echo(silence.land, ear, bat.flight.at, 6) else continue
        expect echoes.any(echo => echo.source == :wing and echo.index == bat.index) == should
      }

      for index, slot in silence.swarm.slots {
        should = should_echo(silence.land, ear, slot?.at else continue, 30) else continue
        expect echoes.any(echo => echo.source == :moth and echo.index == index) == should
      }
    }
  }

  expect sources.size == 4
}
