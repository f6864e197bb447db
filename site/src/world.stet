// The colony, together with what the viewer sees of it.
import shading { Vec2, random }
import ./life/colony { Colony }
import ./life/crickets { Chorus }
import ./life/land
import ./life/sending { Sending }
import ./look/camera { Camera }
import ./look/sight { Sight }
import ./look/singers { LitChorus, pulse_ticks }
import ./report { EchoTally, Report }
import ./rules/calls { Call, ticks_per_second }
import ./rules/pitch { Song }

// The viewer arrives this many seconds after dusk, when the first bats are over the valley.
const head_start = 10

const moths_per_tap = 20

// Bats are small and quick, so a tap picks one from this far away.
const picking_range: F32 = 15

pub type Tool = branch | moths | listen | crickets

// What the viewer or their browser does. Places run from (0, 0) to (1, 1) across the window.
pub type Input =
  | press(Tool, Vec2)
  | drag(from: Vec2, to: Vec2, scale: F32)
  | release
  | tap(Tool, Vec2)
  | tap_stream(Tool)
  | rejoin
  | set_rush(Int)
  | set_song(Song)
  | set_paused(Bool)
  | new_gpu

// What a drag would move, by its number.
type Held = branch(Int) | chorus(Int)

pub type World {
  pub readonly colony: Colony,
  pub readonly sight: Sight,
  pub camera: Camera = Camera(),
  tally: EchoTally = EchoTally(),
  held: Held? = none,
  next_song: Song = :low,
  is_paused: Bool = false,
}

pub fn World.new(colony_size: Size = colony.usual_size) -> World {
  var world = World { colony: Colony(colony_size), sight: Sight(colony_size) }
  for _ in 0..head_start * ticks_per_second { world.step() }
  world
}

pub fn World.step(edit self) {
  // What the colony does next depends on the colony alone, and not on what the viewer is shown.
  claim identical(@colony, (old @colony).stepped())

  // What the viewer is shown is what the colony has just heard.
  claim before Sight.take_in(_, soundings, catches, now) {
    last Colony.step(stepped) returned _
      and identical(soundings, stepped.soundings)
      and identical(catches, stepped.catches)
      and now == stepped.now
  }

  @colony.step()
  @sight.take_in(@colony.soundings, @colony.catches, @colony.now)
  received = @colony.soundings.sum(sounding => sounding.received.size)
  @tally.add_tick(received, @colony.soundings.sum(sounding => sounding.masked))
  @keep_up()
}

pub fn World.lit_choruses(self) -> List<LitChorus> {
  @sight.lit_choruses(@colony.air.crickets, @colony.now)
}

// The call to play aloud for this tick. It's any of the companion's, or a sample of the colony's.
pub fn World.audible_call(self) -> Call? {
  if @sight.companion is none and random(@colony.now) > 0.2 { return none }
  heard = @colony.soundings.filter_map(sounding => {
    if @sight.hears_with(sounding.call.caller) { sounding.call } else { none }
  })

  heard.get(@colony.now % max(heard.size, 1))
}

// The choruses that start a trill on this tick. Each one that shows does so once in each pulse.
pub fn World.trilling(self) -> List<Chorus> {
  claim every chorus in result {
    any lit in @lit_choruses() { identical(lit.chorus, chorus) }
  }

  if @colony.now % pulse_ticks == 0 { @lit_choruses().map(lit => lit.chorus) } else { [] }
}

pub fn World.report(self) -> Report { Report(@colony, @tally, @sight, @camera) }

pub fn World.obey(edit self, input: Input) {
  spec sends = input is :tap(:listen, _) and old @sight.companion is not none and not old @is_paused

  // Joining a bat, leaving it or pausing changes nothing about any bat, or the air that they fly
  // in.
  claim if input is :tap(:listen, _) and not sends { identical(@colony, old @colony) }
  claim if input is :tap_stream(:listen) | :rejoin | :press(_, _) | :release | :set_paused(_) {
    identical(@colony, old @colony)
  }

  // In play, a tap with Be a bat sends the viewer's bat to open air, and the viewer stays with it.
  claim if sends and input is :tap(_, at) and old @sight.companion is some(bat) {
    spec to = (old @camera).to_world(at)
    identical(@sight, old @sight)
      and identical(@colony.air, old @colony.air)
      and if (old self).is_open_air(to) {
        identical(@colony.sending, some(Sending { bat, to, since: @colony.now }))
      } else {
        identical(@colony, old @colony)
      }
  }

  // Nothing else starts a sending, ends one or gives it more time.
  claim sends or identical(@colony.sending, old @colony.sending)
  claim @colony.now == old @colony.now

  // Nothing that the viewer does reaches a bat except through its ears or its wings.
  claim identical(@colony.bats, old @colony.bats)

  // Only the Crickets tool takes hold of a chorus, sets one down or takes one away.
  claim if @held is some(:chorus(_)) { @held == old @held or input is :press(:crickets, _) }
  claim identical(@colony.air.crickets, old @colony.air.crickets)
    or input is :tap(:crickets, _) | :tap_stream(:crickets)
    or (input is :drag(_, _, _) and old @held is some(:chorus(_)))

  // No chorus is put or dragged where it may not sit.
  claim every chorus in @colony.air.crickets.choruses {
    crickets.may_sit(chorus.at, @colony.air.land)
      or any before in old @colony.air.crickets.choruses { identical(before, chorus) }
  }

  match input {
    :press(tool, at) => @held = @thing_at(tool, @camera.to_world(at))
    :drag(from, to, scale) => @drag(from, to, scale)
    :release => @held = none
    :tap(tool, at) => @tap(tool, @camera.to_world(at))
    :tap_stream(tool) => if @place_on_stream(tool) is some(at) { @use_tool(tool, at) }
    :rejoin => @rejoin()
    :set_rush(rush) => @colony.rush = rush
    :set_song(song) => @next_song = song
    :set_paused(is_paused) => {
      @is_paused = is_paused
      @keep_up()
    }
    :new_gpu => @sight.cut()
  }
}

fn World.tap(edit self, tool: Tool, at: Vec2) {
  if tool == :listen and not @is_paused and @sight.companion is some(index) {
    if @is_open_air(at) { @colony.send(index, at) }
  } else {
    @use_tool(tool, at)
  }
}

fn World.use_tool(edit self, tool: Tool, at: Vec2) {
  match tool {
    :branch => @hang_or_take_down(at)
    :moths => @release_moths(at)
    :listen => @join_bat_near(at)
    :crickets => @set_down_or_take_away(at)
  }
}

// For a viewer with no pointer, this picks where some bat is flying outside the cave.
fn World.place_on_stream(self, tool: Tool) -> Vec2? {
  places = @colony.bats.filter_map(bat => {
    if tool == :crickets and not crickets.may_sit(bat.flight.at, @colony.air.land) { return none }
    if bat.is_flying() and land.is_past_mouth(bat.flight.at) { bat.flight.at } else { none }
  })

  places.get((random(@colony.now) * F32(places.size)).to_int_clamped())
}

fn World.thing_at(self, tool: Tool, at: Vec2) -> Held? {
  if tool == :crickets and @colony.air.crickets.number_at(at) is some(number) {
    return Held.chorus(number)
  }

  Held.branch(try @colony.air.thicket.number_at(at))
}

fn World.drag(edit self, from: Vec2, to: Vec2, scale: F32) {
  held = @held else return @camera.follow_gesture(from, to, scale)
  at = @camera.to_world(to)
  match held {
    :branch(number) => if @is_open_air(at) { @colony.air.thicket.move(number, at) }
    :chorus(number) => if crickets.may_sit(at, @colony.air.land) {
      @colony.air.crickets.move(number, at)
    }
  }
}

fn World.hang_or_take_down(edit self, at: Vec2) {
  if @colony.air.thicket.number_at(at) is some(number) {
    @colony.air.thicket.take_down(number)
  } else if @is_open_air(at) {
    @colony.air.thicket.hang(at)
  }
}

fn World.set_down_or_take_away(edit self, at: Vec2) {
  if @colony.air.crickets.number_at(at) is some(number) {
    @colony.air.crickets.take_away(number)
  } else if crickets.may_sit(at, @colony.air.land) {
    @colony.air.crickets.set_down(@next_song, at)
  }
}

fn World.release_moths(edit self, at: Vec2) {
  if @is_open_air(at) { @colony.air.swarm.release(at, moths_per_tap) }
}

fn World.is_open_air(self, at: Vec2) -> Bool {
  land.is_in_sight(at) and @colony.air.land.clearance(at) > 0
}

fn World.join_bat_near(edit self, at: Vec2) {
  var chosen: Int? = none, nearest = picking_range
  for bat in @colony.bats {
    distance = (bat.flight.at - at).length()
    if bat.is_flying() and distance < nearest { (chosen, nearest) = (bat.index, distance) }
  }

  index = chosen else return @rejoin()
  @sight.listen_with(index)
  @camera.close_in(@colony.bats[index].flight.at)
}

fn World.rejoin(edit self) {
  if @sight.companion is none { return }
  @sight.listen_with(none)
  @camera.head_home()
}

// The viewer stays with a bat until it lands or leaves the valley.
fn World.keep_up(edit self) {
  claim identical(@colony, old @colony)

  bat = @colony.bats[@sight.companion else return]
  if not bat.is_flying() { return @rejoin() }

  // The view trails behind its goal, so it aims ahead of a bat that's moving.
  if @is_paused {
    @camera.settle_on(bat.flight.at)
  } else {
    @camera.head_for(bat.flight.at + bat.flight.heading * 8)
  }
}
