// The colony, together with what the viewer sees of it. It hands each input on to viewer/, and its
// claims say what an input may change.
import shading { Vec2 }
import ./life/colony { Colony }
import ./life/crickets
import ./life/sending { Sending }
import ./look/camera { Camera }
import ./look/sight { Sight }
import ./look/singers { LitChorus }
import ./report { EchoTally, Report }
import ./rules/calls { ticks_per_second }
import ./rules/pitch { Song }
import ./viewer/be_a_bat
import ./viewer/tools { Held, Tool }

// The viewer arrives this many seconds after dusk, when the first bats are over the valley.
const head_start = 10

// What the viewer or their browser does. Places run from (0, 0) to (1, 1) across the window.
pub type Input =
  | press(Tool, Vec2)
  | drag(from: Vec2, to: Vec2, scale: F32)
  | release
  | tap(Tool, Vec2)
  | tap_stream(Tool)
  | rejoin
  | set_rush(Int)
  | set_song(Song)
  | set_paused(Bool)
  | new_gpu

pub type World {
  pub readonly colony: Colony,
  pub readonly sight: Sight,
  pub camera: Camera = Camera(),
  tally: EchoTally = EchoTally(),
  held: Held? = none,
  next_song: Song = :low,
  pub readonly is_paused: Bool = false,
}

pub fn World.at_dusk(colony_size: Size) -> World {
  World { colony: Colony(colony_size), sight: Sight(colony_size) }
}

pub fn World.new(colony_size: Size = colony.usual_size) -> World {
  var world = World.at_dusk(colony_size)
  for _ in 0..head_start * ticks_per_second { world.step() }
  world
}

pub fn World.step(edit self) {
  // What the colony does next depends on the colony alone, and not on what the viewer is shown.
  claim identical(@colony, (old @colony).stepped())

  // What the viewer is shown is what the colony has just heard.
  claim before Sight.take_in(_, soundings, catches, now) {
    last Colony.step(stepped) returned _
      and identical(soundings, stepped.soundings)
      and identical(catches, stepped.catches)
      and now == stepped.now
  }

  @colony.step()
  @sight.take_in(@colony.soundings, @colony.catches, @colony.now)
  received = @colony.soundings.sum(sounding => sounding.received.size)
  @tally.add_tick(received, @colony.soundings.sum(sounding => sounding.masked))
  @keep_up()
}

pub fn World.lit_choruses(self) -> List<LitChorus> {
  @sight.lit_choruses(@colony.air.crickets, @colony.now)
}

pub fn World.report(self) -> Report { Report(@colony, @tally, @sight, @camera) }

pub fn World.obey(edit self, input: Input) {
  spec sends = input is :tap(:listen, _) and old @sight.companion is not none and not old @is_paused

  // Joining a bat, leaving it or pausing changes nothing about any bat, or the air that they fly
  // in.
  claim if input is :tap(:listen, _) and not sends { identical(@colony, old @colony) }
  claim if input is :tap_stream(:listen) | :rejoin | :press(_, _) | :release | :set_paused(_) {
    identical(@colony, old @colony)
  }

  // In play, a tap with Be a bat sends the viewer's bat to open air, and the viewer stays with it.
  claim if sends and input is :tap(_, at) and old @sight.companion is some(bat) {
    spec to = (old @camera).to_world(at)
    identical(@sight, old @sight)
      and identical(@colony.air, old @colony.air)
      and if (old @colony.air.land).is_open_air(to) {
        identical(@colony.sending, some(Sending { bat, to, since: @colony.now }))
      } else {
        identical(@colony, old @colony)
      }
  }

  // Nothing else starts a sending, ends one or gives it more time.
  claim sends or identical(@colony.sending, old @colony.sending)
  claim @colony.now == old @colony.now

  // Nothing that the viewer does reaches a bat except through its ears or its wings.
  claim identical(@colony.bats, old @colony.bats)

  // Only the Crickets tool takes hold of a chorus, sets one down or takes one away.
  claim if @held is some(:chorus(_)) { @held == old @held or input is :press(:crickets, _) }
  claim identical(@colony.air.crickets, old @colony.air.crickets)
    or input is :tap(:crickets, _) | :tap_stream(:crickets)
    or (input is :drag(_, _, _) and old @held is some(:chorus(_)))

  // No chorus is put or dragged where it may not sit.
  claim every chorus in @colony.air.crickets.choruses {
    crickets.may_sit(chorus.at, @colony.air.land)
      or any before in old @colony.air.crickets.choruses { identical(before, chorus) }
  }

  match input {
    :press(tool, at) => @held = tools.thing_at(@colony.air, tool, @camera.to_world(at))
    :drag(from, to, scale) => @drag(from, to, scale)
    :release => @held = none
    :tap(tool, at) => @use_tool(tool, @camera.to_world(at), may_send: not @is_paused)
    :tap_stream(tool) => if tools.place_on_stream(@colony, tool) is some(at) { @use_tool(tool, at) }
    :rejoin => be_a_bat.rejoin(edit @sight, edit @camera)
    :set_rush(rush) => @colony.rush = rush
    :set_song(song) => @next_song = song
    :set_paused(is_paused) => {
      @is_paused = is_paused
      @keep_up()
    }
    :new_gpu => @sight.cut()
  }
}

fn World.use_tool(edit self, tool: Tool, at: Vec2, may_send: Bool = false) {
  match tool {
    :branch => tools.tap_branch(edit @colony.air, at)
    :moths => tools.tap_moths(edit @colony.air, at)
    :listen => be_a_bat.tap(edit @colony, edit @sight, edit @camera, at, may_send)
    :crickets => tools.tap_crickets(edit @colony.air, @next_song, at)
  }
}

// A drag that has hold of nothing moves the view.
fn World.drag(edit self, from: Vec2, to: Vec2, scale: F32) {
  held = @held else return @camera.follow_gesture(from, to, scale)
  tools.drag(edit @colony.air, held, @camera.to_world(to))
}

fn World.keep_up(edit self) {
  claim identical(@colony, old @colony)

  be_a_bat.keep_up(@colony, edit @sight, edit @camera, @is_paused)
}
