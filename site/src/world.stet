// The colony, together with what the viewer sees of it.
import shading { Vec2 }
import ./life/colony { Colony }
import ./look/camera { Camera }
import ./look/sight { Sight }
import ./rules/calls { ticks_per_second }

// The viewer arrives this many seconds after dusk, when the first bats are over the valley.
const head_start = 10

// What the viewer does. Places run from (0, 0) to (1, 1) across the window.
pub type Input = | drag(from: Vec2, to: Vec2, scale: F32)

pub type World {
  pub readonly colony: Colony,
  pub readonly sight: Sight,
  pub camera: Camera = Camera(),
}

pub fn World.new(colony_size: Size = colony.usual_size) -> World {
  var world = World { colony: Colony(colony_size), sight: Sight(colony_size) }
  for _ in 0..head_start * ticks_per_second { world.step() }
  world
}

pub fn World.step(edit self) {
  @colony.step()
  @sight.take_in(@colony.soundings, @colony.now)
}

pub fn World.obey(edit self, input: Input) {
  match input {
    :drag(from, to, scale) => @camera.follow_gesture(from, to, scale)
  }
}
