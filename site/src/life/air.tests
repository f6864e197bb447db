import shading { vec2 }
import ../rules/energy { Store }
import ../rules/pitch { Band }

// A bat that's flying east, high over the valley.
const flyer = Body { index: 0, at: vec2(140, 60), heading: vec2(1, 0) }

fn call_from(caller: Int, band: Band, tick: Tick) -> Call {
  var store = Store(100)
  calls.make(edit store, caller, :search, band, flyer.at, tick) else panic("the store can pay")
}

test "in silence a bat hears the land, and the wing ahead but not the one behind" {
  var air = Air()
  air.add_wing(flyer)
  air.add_wing(Body { ..flyer, index: 1, at: vec2(144, 60) })
  air.add_wing(Body { ..flyer, index: 2, at: vec2(138, 60) })
  air.carry(call_from(0, 0, 0))
  sounding = air.sound(call_from(0, 0, 0), flyer)
  echoes = sounding.received.map(heard => heard.echo)
  rocks = echoes.filter(echo => echo.source == :rock)

  expect sounding.masked == 0
  expect echoes.filter(echo => echo.source == :wing).map(echo => echo.index) == [1]
  expect rocks.size >= 2 and rocks.all(echo => air.land.clearance(echo.at).abs() < 0.6)
}

test "neighbors drown out a bat's echoes in their own band, and not in a distant one" {
  var air = Air()
  for tick in 0..listening_ticks { air.carry(call_from(1 + tick, 0, tick)) }
  air.begin_tick(listening_ticks)
  jammed = air.sound(call_from(0, 0, 0), flyer)
  expect jammed.received.is_empty() and jammed.masked >= 2
  expect air.sound(call_from(0, 3, 0), flyer).received.size == jammed.masked
}

test "a moth behind a rock gives no echo" {
  var air = Air()
  air.swarm.release(vec2(138, 102), 1)
  air.swarm.release(vec2(124, 84), 1)
  sounding = air.sound(call_from(0, 0, 0), Body { ..flyer, at: vec2(118, 102) })
  heard = sounding.received.filter(received => received.echo.source == :moth)
  expect heard.map(received => received.echo.index) == [1]
}
