// How sound travels: what a call bounces off, and which calls and songs come on top of its echoes.
import shading { Vec2 }
import ../rules/calls { Call, Tick }
import ../rules/hearing { Din, Echo, Loudness, Received, Source, call_ticks, listening_ticks }
import ../rules/pitch { Crowding, band_count }
import ./acoustics
import ./branches { Thicket }
import ./buckets { Buckets }
import ./crickets { Chorus, Crickets }
import ./land { Land }
import ./moths { Swarm }
import ./surfaces

// How far away a bat can hear a wing, a moth and another bat's call.
const wing_range: F32 = 6
const moth_range: F32 = 30
const earshot: F32 = 13

// Something small that's flying.
pub data Body { index: Int, at: Vec2, heading: Vec2 }

// What came of one call. The bat isn't told how many echoes were `masked`, or which `choruses` it
// heard, but the viewer is.
pub data Sounding {
  call: Call,
  heading: Vec2,
  received: List<Received>,
  masked: Int,
  crowding: Crowding,
  choruses: List<Chorus> = [],
}

pub type Air {
  pub readonly land: Land,
  pub thicket: Thicket = Thicket(),
  pub swarm: Swarm = Swarm(),
  pub crickets: Crickets = Crickets(),
  wings: Buckets<Body>,
  calls: Buckets<Call>,
  pub readonly carried: ProofOnly<List<Call>> = proof_only([]),
}
  // `carried` is every call that has ever been in the air, and is kept only in proofs.
  claim every pub method except [carry] { identical(@carried, old @carried) }
  claim every pub method except [carry, begin_tick] { identical(@calls, old @calls) }

pub fn Air.new() -> Air {
  Air { land: Land(), wings: Buckets.new(), calls: Buckets.new() }
}

// Forgets where the wings were, and the calls that nobody can still be hearing.
pub fn Air.begin_tick(edit self, now: Tick) {
  // A bat that finishes listening now began `listening_ticks` ago, so a call that was still ringing
  // then has to be kept.
  claim every cell, before in old @calls.cells {
    every call in before {
      if call.tick + call_ticks > now - listening_ticks {
        any kept in @calls.cells[cell] { identical(kept, call) }
      }
    }
  }

  @wings.clear()
  @calls.retain(call => now - call.tick < listening_ticks + call_ticks)
}

pub fn Air.add_wing(edit self, wing: Body) { @wings.add(wing.at, wing) }

pub fn Air.carry(edit self, call: Call) {
  claim identical(@carried, old @carried + [call])

  // The call really is in the air, and takes the place of no other.
  claim any cell in @calls.cells {
    any kept in cell { identical(kept, call) }
  }

  claim every cell, before in old @calls.cells {
    identical(@calls.cells[cell], before) or identical(@calls.cells[cell], before + [call])
  }

  @calls.add(call.from, call)
  @carried = proof_only(@carried + [call])
}

pub fn Air.stir(edit self, now: Tick) {
  @thicket.swing(now)
  @swarm.flutter(@land)
}

// Call this once the bat has finished listening, when all the calls that overlap its own are known.
pub fn Air.sound(self, call: Call, body: Body) -> Sounding {
  spec around = @din(call, result.choruses)
  claim identical(result.choruses, @crickets.heard_from(call.from, @land))
  claim identical(result.call, call) and result.crowding == around.crowding

  // What's received is just those of the call's echoes that are louder than the noise of the calls
  // and songs that are in the air.
  claim identical(
    result.received.map(heard => heard.echo),
    @echoes(call, body).filter(echo => echo.strength > around.noise[echo.delay]),
  )

  echoes = @echoes(call, body)
  choruses = @crickets.heard_from(call.from, @land)
  din = @din(call, choruses)
  received = echoes.filter_map(echo => din.receive(echo))
  masked = echoes.size - received.size
  Sounding { call, heading: body.heading, received, masked, crowding: din.crowding, choruses }
}

fn Air.echoes(self, call: Call, body: Body) -> List<Echo> {
  var echoes = surfaces.echoes(call, body.at, body.heading, @land, @thicket.branches)
  @add_wing_echoes(edit echoes, call, body)
  @add_moth_echoes(edit echoes, call, body)
  echoes
}

fn Air.din(self, own: Call, choruses: [Chorus]) -> Din {
  spec of_calls = @din_of_calls(own)

  // Songs add up, with each other and with calls. With none, there's just the din of the calls.
  claim if choruses.is_empty() { identical(result, of_calls) }
  claim every delay in 0..listening_ticks {
    result.noise[delay]
      == of_calls.noise[delay]
        + choruses.sum(chorus => hearing.song_noise(chorus.song, loudness(chorus, own), own.band))
  }

  claim every band in 0..band_count {
    result.crowding[band]
      == of_calls.crowding[band]
        + choruses.sum(chorus => hearing.song_crowding(chorus.song, loudness(chorus, own), band))
  }

  var din = @din_of_calls(own)
  for chorus in choruses { din.hear_song(chorus.song, loudness(chorus, own)) }
  din
}

fn loudness(chorus: Chorus, own: Call) -> Loudness {
  acoustics.song((chorus.at - own.from).length())
}

fn Air.din_of_calls(self, own: Call) -> Din {
  var din = Din(own)
  @calls.visit_near(own.from, earshot, other => {
    distance = (other.from - own.from).length()
    if other.caller != own.caller and distance < earshot {
      din.overhear(other, acoustics.overheard(other, distance))
    }
  })

  din
}

fn Air.add_wing_echoes(self, edit echoes: List<Echo>, call: Call, body: Body) {
  @wings.visit_near(body.at, wing_range, wing => {
    if @is_in_beam(body, wing.at, wing_range) { echoes.push(echo_from(:wing, wing, call, body.at)) }
  })
}

fn Air.add_moth_echoes(self, edit echoes: List<Echo>, call: Call, body: Body) {
  for index, slot in @swarm.slots {
    if slot is some(moth) and @is_in_beam(body, moth.at, moth_range) {
      target = Body { index, at: moth.at, heading: moth.velocity.normalize_or_zero() }
      echoes.push(echo_from(:moth, target, call, body.at))
    }
  }
}

// Something small echoes only if it's ahead, within range, and not behind rock.
fn Air.is_in_beam(self, body: Body, at: Vec2, range: F32) -> Bool {
  offset = at - body.at
  offset.dot(body.heading) > 0
    and offset.length_squared() < range * range
    and surfaces.lets_echo_through(body.at, at, @land)
}

fn echo_from(source: Source, target: Body, call: Call, ear: Vec2) -> Echo {
  acoustics.echo(call, source, target.at, target.heading, (target.at - ear).length(), target.index)
}
