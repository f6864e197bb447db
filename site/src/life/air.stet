// How sound travels: what a call bounces off, and whose calls arrive on top of its echoes.
import math { tau }
import shading { Vec2, direction, random }
import ../rules/calls { Call, Tick }
import ../rules/hearing { Din, Echo, Loudness, Received, Source, call_ticks, listening_ticks }
import ../rules/pitch { Crowding }
import ./buckets { Buckets }
import ./land { Land }

// Rock can be heard from much farther away than a wing.
const rock_range: F32 = 100
const wing_range: F32 = 6
const earshot: F32 = 13

// A call is traced as rays in all directions, so that a climbing bat can still hear the ground.
const ray_count = 10

// Something small that's flying.
pub data Body { index: Int, at: Vec2, heading: Vec2 }

// What came of one call. The bat isn't told how many echoes were `masked`, but the viewer is.
pub data Sounding {
  call: Call,
  heading: Vec2,
  received: List<Received>,
  masked: Int,
  crowding: Crowding,
}

pub type Air { pub readonly land: Land, wings: Buckets<Body>, calls: Buckets<Call> }

pub fn Air.new() -> Air {
  Air { land: Land(), wings: Buckets.new(), calls: Buckets.new() }
}

// Forgets where the wings were, and the calls that nobody can still be hearing.
pub fn Air.begin_tick(edit self, now: Tick) {
  @wings.clear()
  @calls.retain(call => now - call.tick < listening_ticks + call_ticks)
}

pub fn Air.add_wing(edit self, wing: Body) { @wings.add(wing.at, wing) }

pub fn Air.carry(edit self, call: Call) { @calls.add(call.from, call) }

// Call this once the bat has finished listening, when all the calls that overlap its own are known.
pub fn Air.sound(self, call: Call, body: Body) -> Sounding {
  var echoes = @surface_echoes(call, body)
  @add_wing_echoes(edit echoes, call, body)
  din = @din(call)
  received = echoes.filter_map(echo => din.receive(echo))
  masked = echoes.size - received.size
  Sounding { call, heading: body.heading, received, masked, crowding: din.crowding }
}

fn Air.din(self, own: Call) -> Din {
  var din = Din(own)
  @calls.visit_near(own.from, earshot, other => {
    squared = (other.from - own.from).length_squared()
    if other.caller != own.caller and squared < earshot * earshot {
      din.overhear(other, loudness(other, 9000 / (4 + squared)))
    }
  })

  din
}

fn loudness(call: Call, at_unit_power: F32) -> Loudness {
  (call.voice.power * at_unit_power).to_int_clamped(1, hearing.loudest)
}

// The rays are turned a little for each call, so that no spot is always missed.
fn Air.surface_echoes(self, call: Call, body: Body) -> List<Echo> {
  var echoes = List<Echo>()
  turn = random(call.tick + call.caller * 7919)
  for k in 0..ray_count {
    ray = body.heading.rotate(direction((F32(k) + turn) / F32(ray_count) * tau))
    if @trace(call, body.at, ray) is some(echo) { echoes.push(echo) }
  }

  echoes
}

fn Air.trace(self, call: Call, from: Vec2, ray: Vec2) -> Echo? {
  distance = try march(from, ray, rock_range, at => @land.clearance(at))
  at = from + ray * distance
  strength = loudness(call, 5000 / (4 + distance))
  Echo { source: :rock, at, facing: @land.facing(at), distance, delay: delay(distance), strength }
}

// How far a ray goes before it touches a surface. It's always safe to go on by the clearance.
fn march(from: Vec2, ray: Vec2, range: F32, clearance: fn(Vec2) -> F32) -> F32? {
  var distance: F32 = 0
  while distance < range and land.is_in_sight(from + ray * distance) {
    gap = clearance(from + ray * distance)
    if gap < 0.35 { return max(distance + gap, 0) }
    distance += max(gap, 1)
  }

  none
}

fn delay(distance: F32) -> hearing.Delay {
  (distance / rock_range * F32(listening_ticks)).to_int_clamped(0, listening_ticks - 1)
}

fn Air.add_wing_echoes(self, edit echoes: List<Echo>, call: Call, body: Body) {
  @wings.visit_near(body.at, wing_range, wing => {
    if @is_in_beam(body, wing.at, wing_range) { echoes.push(echo_from(:wing, wing, call, body.at)) }
  })
}

// Something small echoes only if it's ahead, within range, and not behind rock.
fn Air.is_in_beam(self, body: Body, at: Vec2, range: F32) -> Bool {
  offset = at - body.at
  offset.dot(body.heading) > 0
    and offset.length_squared() < range * range
    and @land.clearance(body.at + offset / 2) > 0
}

fn echo_from(source: Source, target: Body, call: Call, ear: Vec2) -> Echo {
  distance = (target.at - ear).length()
  Echo {
    source,
    index: target.index,
    at: target.at,
    facing: target.heading,
    distance,
    delay: delay(distance),
    strength: loudness(call, 2000 / (1 + distance * distance)),
  }
}
