// The colony, together with what the viewer sees of it.
import ./life/colony { Colony }
import ./look/sight { Sight }
import ./rules/calls { ticks_per_second }

// The viewer arrives this many seconds after dusk, when the first bats are over the valley.
const head_start = 10

pub type World { pub readonly colony: Colony, pub readonly sight: Sight }

pub fn World.new(colony_size: Size = colony.usual_size) -> World {
  var world = World { colony: Colony(colony_size), sight: Sight(colony_size) }
  for _ in 0..head_start * ticks_per_second { world.step() }
  world
}

pub fn World.step(edit self) {
  @colony.step()
  @sight.take_in(@colony.soundings, @colony.now)
}
