// What the viewer is shown. Each echo that a bat receives becomes a brief light where it bounced.
import shading { Rgb, Vec2, black, smoothstep, white }
import ../life/air { Sounding }
import ../life/colony { Catch }
import ../life/crickets { Chorus, Crickets }
import ../life/moths { Moth, Swarm, most_moths }
import ../rules/calls { Call, Tick, ticks_per_second }
import ../rules/hearing { Echo, Source }
import ./colors
import ./prey { LitMoth, Puff, puff_ticks }
import ./rings { Ring, ring_ticks }
import ./singers { LitChorus, song_ticks }

// There are thousands of calls a second, so only one in this many is drawn as a ring.
const calls_per_ring = 23

// A patch of surface is lit for this many ticks.
pub const glimmer_ticks = 14

// A creature that's been heard shows for this many ticks.
const glint_ticks = 30

// Nothing in a Sight lasts longer than a puff or a chorus.
const remembered_ticks = max(puff_ticks, song_ticks)

// A patch of surface at `at`, lit by a call that its `hearer` made `from` somewhere. Its age is in
// ticks.
pub data Glimmer { hearer: Int, at: Vec2, from: Vec2, color: Rgb, age: F32 = 0 }

fn Glimmer.new(call: Call, echo: Echo, age: F32 = 0) -> Glimmer {
  Glimmer {
    hearer: call.caller,
    at: echo.at,
    from: call.from,
    color: colors.of_band(call.band),
    age,
  }
}

// Whether a glimmer is where an echo came from, which its hearer received.
spec fn Glimmer.was_received(self, soundings: [Sounding]) -> Bool {
  any sounding in soundings {
    sounding.call.caller == @hearer
      and any received in sounding.received { identical(received.echo.at, @at) }
  }
}

spec fn Glimmer.is_among(self, glimmers: [Glimmer]) -> Bool {
  any other in glimmers { other.hearer == @hearer and identical(other.at, @at) }
}

// The last time that a creature was heard.
pub data Glint { color: Rgb = black, tick: Tick = 0 }

pub fn Glint.light(self, now: Tick) -> Rgb {
  claim if now - @tick >= glint_ticks { result == black }

  if now - @tick >= glint_ticks { return black }
  @color * smoothstep(glint_ticks, 0, F32(now - @tick))
}

// All that the colony heard and caught in one tick.
data Events { tick: Tick, soundings: List<Sounding>, catches: List<Catch> }

// `wings` has a glint for each bat of the colony, and `moths` for each slot of the swarm. If the
// viewer has a `companion`, only that bat's echoes give any light. The `past` is the whole
// colony's, since the viewer may turn to any bat.
pub type Sight {
  pub readonly companion: Int? = none,
  pub readonly glimmers: List<Glimmer> = [],
  pub readonly rings: List<Ring> = [],
  pub readonly puffs: List<Puff> = [],
  pub readonly wings: List<Glint>,
  pub readonly moths: List<Glint> = List.filled(most_moths, Glint {}),
  past: List<Events> = [],
  ticks_since_cut: Int = 0,
}
  // Each glimmer is drawn returning to the companion, so none may be another bat's.
  claim every glimmer in @glimmers { @companion is none or @companion == glimmer.hearer }

pub fn Sight.new(colony_size: Size) -> Sight { Sight { wings: List.filled(colony_size, Glint {}) } }

// Shows what the viewer would see now, had they been with this companion all along.
pub fn Sight.listen_with(edit self, companion: Int?) {
  claim @companion == companion and identical(@past, old @past)
  claim every glimmer in @glimmers {
    any events in old @past { glimmer.was_received(events.soundings) }
  }

  past = replace(edit @past, [])
  self = Sight { ..Sight(@wings.size), companion }
  for events in past { @show(events) }
  @past = past
}

// As in a film, no light carries across a cut. Each change of companion is one too.
pub fn Sight.cut(edit self) { @ticks_since_cut = 0 }

// Whether a frame may build on the light of one that was drawn this many ticks ago.
pub fn Sight.follows_on(self, ticks: F32) -> Bool { F32(@ticks_since_cut) > ticks }

pub fn Sight.hears_with(self, bat: Int) -> Bool { @companion is none or @companion == bat }

spec fn Sight.is_heard(self, source: Source, index: Int, soundings: [Sounding]) -> Bool {
  any sounding in soundings {
    @hears_with(sounding.call.caller) and any heard in sounding.received {
      heard.echo.source == source and heard.echo.index == index
    }
  }
}

// Whether a ring was there already, or is for a call that brought the viewer something back.
spec fn Sight.may_show(self, ring: Ring, before: [Ring], soundings: [Sounding]) -> Bool {
  (any other in before { identical(other.center, ring.center) }) or any sounding in soundings {
    @hears_with(sounding.call.caller)
      and identical(sounding.call.from, ring.center)
      and not sounding.received.is_empty()
  }
}

// Call this once for each tick.
pub fn Sight.take_in(edit self, soundings: [Sounding], catches: [Catch], now: Tick) {
  claim every glimmer in @glimmers {
    glimmer.is_among(old @glimmers) or glimmer.was_received(soundings)
  }

  claim every ring in @rings { @may_show(ring, old @rings, soundings) }

  // A creature glints only as its own echo is received, by a bat that the viewer hears with.
  claim every index, glint in @wings {
    identical(glint, (old @wings)[index]) or @is_heard(:wing, index, soundings)
  }

  claim every slot, glint in @moths {
    identical(glint, (old @moths)[slot]) or @is_heard(:moth, slot, soundings)
  }

  // Nothing is remembered as heard that wasn't, or as later than it was.
  claim every events in @past {
    (events.tick == now and identical(events.soundings, soundings))
      or any before in old @past { identical(before, events) }
  }

  events = Events { tick: now, soundings, catches }
  @show(events)
  @past.push(events)
  if @past.size > remembered_ticks { @past.remove(0) }
  @ticks_since_cut += 1
}

// The glimmers, together with those that have gone out lately and may have left a glow.
pub fn Sight.past_glimmers(self) -> List<Glimmer> {
  claim every glimmer in result {
    @hears_with(glimmer.hearer) and any events in @past { glimmer.was_received(events.soundings) }
  }

  var glimmers = List<Glimmer>()
  for k, events in @past {
    age = F32(@past.size - 1 - k)
    for sounding in events.soundings {
      if not @hears_with(sounding.call.caller) { continue }
      for received in sounding.received {
        echo = received.echo
        if echo.source is :rock | :branch { glimmers.push(Glimmer(sounding.call, echo, age)) }
      }
    }
  }

  glimmers
}

// Whether a moth's slot has been heard lately, and since the moth was released.
spec fn Sight.has_heard(self, moth: Moth, swarm: Swarm, now: Tick) -> Bool {
  any slot in 0..min(swarm.slots.size, @moths.size) {
    identical(swarm.slots[slot], some(moth))
      and now - @moths[slot].tick < min(glint_ticks, moth.age)
  }
}

pub fn Sight.lit_moths(self, swarm: Swarm, now: Tick) -> List<LitMoth> {
  claim every shown in result { @has_heard(shown.moth, swarm, now) }

  var lit = List<LitMoth>()
  for index, slot in swarm.slots {
    moth = slot else continue
    glint = @moths[index]
    if now - glint.tick < glint_ticks and moth.was_aloft(now - glint.tick) {
      lit.push(LitMoth { moth, glint: colors.brightness(glint.light(now)) })
    }
  }

  lit
}

// Whether a bat that the viewer hears with has heard a chorus, at that place, in the last 0.75
// seconds.
spec fn Sight.has_heard_sing(self, chorus: Chorus, now: Tick) -> Bool {
  any events in @past {
    (now - events.tick) * 4 < ticks_per_second * 3 and any sounding in events.soundings {
      @hears_with(sounding.call.caller)
        and any heard in sounding.choruses { identical(heard, chorus) }
    }
  }
}

// One that has been moved shows where it was last heard, and one that's been taken away doesn't.
pub fn Sight.lit_choruses(self, crickets: Crickets, now: Tick) -> List<LitChorus> {
  claim every shown in result { @has_heard_sing(shown.chorus, now) }
  claim every chorus in crickets.choruses {
    if @has_heard_sing(chorus, now) {
      any shown in result { shown.chorus.number == chorus.number }
    }
  }

  crickets.choruses.filter_map(chorus => @last_heard(chorus, now))
}

fn Sight.last_heard(self, chorus: Chorus, now: Tick) -> LitChorus? {
  claim if result is some(shown) {
    shown.chorus.number == chorus.number and @has_heard_sing(shown.chorus, now)
  } else {
    not @has_heard_sing(chorus, now)
  }

  events = try @past.last_where(events => {
    now - events.tick < song_ticks and @heard_among(events.soundings, chorus) is not none
  })

  LitChorus(try @heard_among(events.soundings, chorus), events.tick, now)
}

// The chorus as a bat that the viewer hears with heard it, which may be before it was moved.
fn Sight.heard_among(self, soundings: [Sounding], chorus: Chorus) -> Chorus? {
  for sounding in soundings {
    if not @hears_with(sounding.call.caller) { continue }
    for heard in sounding.choruses {
      if heard.number == chorus.number { return heard }
    }
  }

  none
}

fn Sight.show(edit self, events: Events) {
  claim every glimmer in @glimmers {
    glimmer.is_among(old @glimmers) or glimmer.was_received(events.soundings)
  }

  claim every ring in @rings { @may_show(ring, old @rings, events.soundings) }

  @fade()
  for sounding in events.soundings { @light_up(sounding, events.tick) }
  for caught in events.catches {
    if @hears_with(caught.hunter) { @puffs.push(Puff { at: caught.at }) }
  }
}

fn Sight.fade(edit self) {
  for edit glimmer in @glimmers { glimmer.age += 1 }
  @glimmers.retain(glimmer => glimmer.age < glimmer_ticks)
  for edit ring in @rings { ring.age += 1 }
  @rings.retain(ring => ring.age < ring_ticks)
  for edit puff in @puffs { puff.age += 1 }
  @puffs.retain(puff => puff.age < puff_ticks)
}

fn Sight.light_up(edit self, sounding: Sounding, now: Tick) {
  // A new glimmer is an echo that its hearer received.
  claim every glimmer in @glimmers[old @glimmers.size..] {
    glimmer.hearer == sounding.call.caller
      and (any received in sounding.received { identical(received.echo.at, glimmer.at) })
  }

  // A call that the viewer's bat didn't make, or that brought nothing back, doesn't show at all.
  claim if not old @hears_with(sounding.call.caller) or sounding.received.is_empty() {
    identical(self, old self)
  }

  call = sounding.call
  if sounding.received.is_empty() or not @hears_with(call.caller) { return }
  color = colors.of_band(call.band)
  if @companion is not none or (call.caller + call.tick) % calls_per_ring == 0 {
    @rings.push(Ring { center: call.from, heading: sounding.heading, color })
  }

  for received in sounding.received {
    echo = received.echo
    match echo.source {
      :rock | :branch => @glimmers.push(Glimmer(call, echo))
      :wing => @wings[echo.index] = Glint { color, tick: now }
      :moth => @moths[echo.index] = Glint { color: white, tick: now }
    }
  }
}
