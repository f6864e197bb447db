// One bat, which calls, listens and flies.
import shading { Vec2, direction, random, vec2 }
import ../rules/calls { Call, Tick, Voice, ticks_per_second }
import ../rules/energy { Store }
import ../rules/hearing { Source, listening_ticks }
import ../rules/picture { Picture, far_distance, recent_ticks }
import ../rules/pitch { Band, Crowding }
import ../rules/steering { Flight, Intent, Tactic }
import ./air { Body, Sounding }
import ./bearings { Bearings }
import ./branches { Thicket }
import ./flyway { Flyway }
import ./land { Land }
import ./moths { Swarm }

// With less energy than this, a bat only whispers.
const weary_level = 60

// With less than this, it chases moths.
const hungry_level = 750

const moth_energy = 250
const beetle_energy = 100

pub type Errand = roosting | leaving | afield | returning

// `awaited` is the bat's last call, whose echoes it listens for.
pub type Bat {
  pub readonly index: Int,
  pub readonly perch: Vec2,
  pub readonly errand: Errand = :roosting,
  pub readonly flight: Flight,
  pub readonly store: Store,
  pub readonly band: Band = 0,
  pub readonly picture: Picture = Picture(),
  pub readonly intent: Intent = Intent { way: vec2(0, 1) },
  pub readonly awaited: Call? = none,
  bearings: Bearings = Bearings(),
  next_call: Int = 0,
}
  // It's due to call again within 0.4 seconds of its last call, or at once if it has made none.
  claim @next_call <= if @awaited is some(call) { call.tick + ticks_per_second * 4 / 10 } else { 0 }
  // Only listening tells a bat anything, and only flying moves it once it has set off.
  claim every pub method except [listen] {
    identical(@picture, old @picture)
      and identical(@intent.way, old @intent.way)
      and @intent.tactic == old @intent.tactic
  }
  claim every pub method except [listen, wake, come_back] { identical(@bearings, old @bearings) }
  claim every pub method except [fly, wake, come_back] { identical(@flight, old @flight) }
  // A bat that gets somewhere without flying there can't hear back from a call that it left behind.
  claim every pub method except [fly] { identical(@flight, old @flight) or @awaited is none }
  // Only listening changes its pitch once it's awake, and only calling costs it anything.
  claim every pub method except [listen, wake] { @band == old @band }
  claim every pub method except [call] { @store.spent == old @store.spent }
  claim every pub method except [come_back, fly, hunt] { @store.eaten == old @store.eaten }

pub fn Bat.new(index: Int) -> Bat {
  perch = perch_of(index)
  level = (550 + random(index * 3 + 2) * 300).to_int_clamped(0, energy.capacity)
  Bat { index, perch, flight: Flight { at: perch, heading: vec2(0, 1) }, store: Store(level) }
}

// The colony hangs from the chamber's dome, and thins out down its back wall.
fn perch_of(index: Int) -> Vec2 {
  angle = -2.85 + random(index * 3) * 2.55
  thickness = 3 + shading.noise(vec2(angle * 5, 0)) * 8
  land.chamber + direction(angle) * (23.2 - random(index * 3 + 1).powi(2) * thickness)
}

pub fn Bat.is_flying(self) -> Bool { @errand is :leaving | :returning }

pub fn Bat.body(self) -> Body {
  Body { index: @index, at: @flight.at, heading: @flight.heading }
}

// Every bat wakes in the lowest band, so they all begin by jamming each other.
pub fn Bat.wake(edit self, route: Flyway) {
  @errand = :leaving
  @start_from(Flight { at: @perch, heading: (land.chamber - @perch).normalize_or_zero() })
  @band = 0

  // One bat in three goes right round the chamber before it makes for the throat.
  @bearings = Bearings.outward(route, @perch, takes_extra_lap: @index % 3 == 0)
}

// A bat comes back from the far fields fed, and sets off along the route home.
pub fn Bat.come_back(edit self, route: Flyway, now: Tick) {
  @errand = :returning
  at = vec2(land.size.x + 3, route.marks[0].y + @luck(now) * 10 - 3)
  @start_from(Flight { at, heading: vec2(-1, 0), pace: steering.fastest })
  @bearings = Bearings(home: @perch)
  fed_level = (800 + @luck(now + 1) * 200).to_int_clamped()
  @store.eat(max(fed_level - @store.level, 0))
}

// A bat may have landed or left only a tick ago, so it gives up its last call, and is due another.
fn Bat.start_from(edit self, flight: Flight) { (@flight, @awaited, @next_call) = (flight, none, 0) }

// Calls, if it's time to and the bat can pay.
pub fn Bat.call(edit self, now: Tick) -> Call? {
  claim if result is some(call) {
    @store.level == old @store.level - call.voice.cost
  } else {
    identical(@store, old @store)
  }

  // The call that it listens for is the one that it paid for, in its own pitch.
  claim if result is some(call) {
    call.caller == @index
      and call.band == @band
      and call.tick == now
      and identical(call.from, @flight.at)
      and identical(@awaited, result)
  } else {
    identical(@awaited, old @awaited)
  }

  // A bat that's due to call is silent only if its store is empty.
  claim (result is none) == (now < old @next_call or old @store.level == 0)

  if now < @next_call { return none }
  call = try calls.make(edit @store, @index, @voice(now), @band, @flight.at, now)

  // An uneven rhythm keeps two neighbors from masking each other for ever.
  @next_call = now + call.voice.pause + (@luck(now) * 6).to_int_clamped()
  @awaited = call
  call
}

fn Bat.luck(self, now: Tick) -> F32 { random(@index * 104_729 + now) }

fn Bat.voice(self, now: Tick) -> Voice {
  if @store.level < weary_level { return :whisper }
  if @quarry(now) is not none { return :buzz }
  if @picture.is_blank(now) { :shout } else { :search }
}

// The bat's last call, at the moment when its echoes are all in.
pub fn Bat.finished_call(self, now: Tick) -> Call? {
  claim (result is not none) == (@awaited is some(call) and now == call.tick + listening_ticks)
  claim if result is not none { identical(@awaited, result) }

  call = try @awaited
  if now == call.tick + listening_ticks { call } else { none }
}

// A bat that's `sent_to` a place makes for that, and not along its route.
pub fn Bat.listen(edit self, sounding: Sounding, route: Flyway, now: Tick, sent_to: Vec2? = none) {
  // A call whose echoes were all masked teaches a bat nothing, and any other leaves a recent echo.
  claim if sounding.received.is_empty() { identical(@picture, old @picture) }
  claim every received in sounding.received {
    @picture.recall(received.echo.source, now) is not none
  }

  // Whatever is new in its picture came with this sounding.
  claim every slot, memory in @picture.memories {
    identical(memory, (old @picture).memories[slot])
      or (memory is some(kept)
        and kept.tick == now
        and any received in sounding.received { identical(kept.received, received) })
  }

  // Its picture is freshened by any far echo, and by no other.
  claim if any received in sounding.received { received.echo.distance >= far_distance } {
    @picture.last_far_echo == now
  } else {
    @picture.last_far_echo == old @picture.last_far_echo
  }

  // It takes its bearings from each rock's echo, and from no other.
  claim if any received in sounding.received { received.echo.source == :rock } {
    any Bearings.update(_, _, at, place, _, _) returned way {
      identical(at, @flight.at) and identical(place, sent_to) and identical(way, @intent.way)
    }
  } else {
    identical(@intent.way, old @intent.way) and identical(@bearings, old @bearings)
  }

  claim @band
    == if @picture.is_stale(now) { pitch.shift(old @band, sounding.crowding) } else { old @band }

  // It cruises exactly while its picture is fresh, and follows only a bat that it has heard.
  claim (@intent.tactic == :cruise) == not @picture.is_stale(now)
  claim if @intent.tactic == :shift_pitch { @band != old @band }
  claim if @intent.tactic == :follow { @picture.recall(:wing, now) is not none }

  for received in sounding.received { @picture.note(received, now) }
  if sounding.received.any(received => received.echo.source == :rock) {
    whim = @luck(now / ticks_per_second)
    @intent.way = @bearings.update(route, @flight.at, sent_to, now, whim)
  }

  @intent.tactic = if @picture.is_stale(now) { @cope(sounding.crowding, now) } else { :cruise }
}

// The bat after it has listened, for claims to name.
fn Bat.having_heard(self, sounding: Sounding, route: Flyway, now: Tick, sent_to: Vec2?) -> Bat {
  var bat = copy self
  bat.listen(sounding, route, now, sent_to: sent_to)
  bat
}

// A bat goes by its echoes and the crowding alone, so it can't steer by a chorus or hunt it.
pub proof fn ignores_choruses(
  bat: Bat,
  one: Sounding,
  other: Sounding,
  route: Flyway,
  now: Tick,
  sent_to: Vec2?,
) {
  require identical(one.received, other.received) and identical(one.crowding, other.crowding)

  claim identical(
    bat.having_heard(one, route, now, sent_to),
    bat.having_heard(other, route, now, sent_to),
  )
}

// A bat with a stale picture always makes for a quieter band. If there's none, or that wasn't
// enough the last time, half of the colony follow the one ahead, and the rest look for some room.
fn Bat.cope(edit self, crowding: Crowding, now: Tick) -> Tactic {
  before = replace(edit @band, pitch.shift(@band, crowding))
  if @band != before and @intent.tactic == :cruise { return :shift_pitch }
  has_leader = @picture.recall(:wing, now) is not none
  if has_leader and @index % 2 == 0 { :follow } else { :spread_out }
}

// Leaves drag at a bat and rock knocks it aside, whether it heard them or not. Returns whether it
// hit the rock or a tree.
pub fn Bat.fly(edit self, ground: Land, edit thicket: Thicket, now: Tick) -> ignorable Bool {
  spec intent = Intent { ..old @intent, is_hungry: old @store.level < hungry_level }
  spec steered = (old @flight).flown(old @picture, intent, now)
  spec dragged = (old @flight.at).mix(steered.at, 0.5)

  // Unless it has hit something, it goes where its picture steers it, whatever is really there.
  claim if result {
    ground.touches(steered.at) or ground.touches(dragged)
  } else {
    identical(@flight.heading, steered.heading)
      and (identical(@flight.at, steered.at) or identical(@flight.at, dragged))
  }

  claim if @picture.is_blank(now) {
    (result or identical(@flight.heading, old @flight.heading))
      and (@flight.pace < old @flight.pace or @flight.pace == steering.slowest)
  } else {
    @flight.pace >= old @flight.pace
  }

  // Only a bat that has run out finds a beetle.
  claim identical(@store, old @store) or (result and old @store.level == 0)

  from = @flight.at
  @intent.is_hungry = @store.level < hungry_level
  @flight.fly(@picture, @intent, now)
  if thicket.brush(@flight.at, @flight.heading) { @flight.at = from.mix(@flight.at, 0.5) }
  if not land.is_in_sight(@flight.at) { @errand = :afield }
  if not ground.touches(@flight.at) { return false }
  @bump(ground)
  true
}

fn Bat.bump(edit self, ground: Land) {
  // If deafened bats didn't bounce, they'd pile up against the rock and keep each other deaf.
  facing = ground.facing(@flight.at)
  @flight.heading -= facing * (2 * min(@flight.heading.dot(facing), 0))
  @flight.at = ground.keep_out(@flight.at)

  // A bat with an empty store can't call, so it blunders on until it touches something. There it
  // finds a beetle by feel.
  if @store.level == 0 { @store.eat(beetle_energy) }
}

// The slot of the moth that the bat is chasing.
pub fn Bat.quarry(self, now: Tick) -> Int? {
  if @intent.is_hungry { @picture.recall(:moth, now)?.index } else { none }
}

// Returns whether it caught a moth.
pub fn Bat.hunt(edit self, edit swarm: Swarm, now: Tick) -> Bool {
  // A bat can't catch what it hasn't heard.
  claim if result {
    @picture.memories[Int(Source.moth)] is some(heard)
      and (old swarm).slots.get(heard.received.echo.index) is some(some(moth))
      and now - heard.tick <= min(recent_ticks, moth.age - 1)
      and swarm.slots[heard.received.echo.index] is none
  }

  // A catch feeds it, and it gains nothing from a miss.
  claim if result {
    @store.level == min(old @store.level + moth_energy, energy.capacity)
  } else {
    identical(@store, old @store)
  }

  claim swarm.eaten == old swarm.eaten + (if result { 1 } else { 0 })

  slot = @quarry(now) else return false
  moth = swarm.slots[slot] else return false
  heard = @picture.memories[Int(Source.moth)] else panic("a quarry has been heard")
  if not moth.was_aloft(now - heard.tick) { return false }
  if not swarm.snatch(slot, @flight.at) { return false }
  @store.eat(moth_energy)
  true
}

// Only a rock's echo can tell a bat that it's near its perch.
pub fn Bat.land_if_home(edit self, route: Flyway, now: Tick) {
  if @picture.recall(:rock, now) is none { return }
  if @bearings.is_near_home(route) and (@perch - @flight.at).length() < 9 { @errand = :roosting }
}
