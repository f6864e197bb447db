// The colony, together with what the viewer sees of it.
import shading { Vec2 }
import ./life/colony { Colony }
import ./life/land
import ./look/camera { Camera }
import ./look/sight { Sight }
import ./rules/calls { ticks_per_second }

// The viewer arrives this many seconds after dusk, when the first bats are over the valley.
const head_start = 10

const moths_per_tap = 20

pub type Tool = branch | moths

// What the viewer does. Places run from (0, 0) to (1, 1) across the window.
pub type Input = press(Vec2) | drag(from: Vec2, to: Vec2, scale: F32) | release | tap(Tool, Vec2)

pub type World {
  pub readonly colony: Colony,
  pub readonly sight: Sight,
  pub camera: Camera = Camera(),
  held_branch: Int? = none,
}

pub fn World.new(colony_size: Size = colony.usual_size) -> World {
  var world = World { colony: Colony(colony_size), sight: Sight(colony_size) }
  for _ in 0..head_start * ticks_per_second { world.step() }
  world
}

pub fn World.step(edit self) {
  @colony.step()
  @sight.take_in(@colony.soundings, @colony.catches, @colony.now)
}

pub fn World.obey(edit self, input: Input) {
  match input {
    :press(at) => @held_branch = @colony.air.thicket.number_at(@camera.to_world(at))
    :drag(from, to, scale) => @drag(from, to, scale)
    :release => @held_branch = none
    :tap(:branch, at) => @hang_or_take_down(@camera.to_world(at))
    :tap(:moths, at) => @release_moths(@camera.to_world(at))
  }
}

fn World.drag(edit self, from: Vec2, to: Vec2, scale: F32) {
  if @held_branch is some(number) {
    at = @camera.to_world(to)
    if @is_open_air(at) { @colony.air.thicket.move(number, at) }
  } else {
    @camera.follow_gesture(from, to, scale)
  }
}

fn World.hang_or_take_down(edit self, at: Vec2) {
  if @colony.air.thicket.number_at(at) is some(number) {
    @colony.air.thicket.take_down(number)
  } else if @is_open_air(at) {
    @colony.air.thicket.hang(at)
  }
}

fn World.release_moths(edit self, at: Vec2) {
  if @is_open_air(at) { @colony.air.swarm.release(at, moths_per_tap) }
}

fn World.is_open_air(self, at: Vec2) -> Bool {
  land.is_in_sight(at) and @colony.air.land.clearance(at) > 0
}
