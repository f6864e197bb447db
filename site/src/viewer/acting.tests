// Helpers for tests that give a World its input, with no page.
import shading { Vec2, vec2 }
import ../life/land
import ../world { Input, World }
import ./tools { Tool }

// Where a place in the world is in the window, before any zoom.
pub fn spot(x: F32, y: F32) -> Vec2 { vec2(x, y) / land.size }

pub fn drag_with(edit world: World, tool: Tool, from: Vec2, to: Vec2) {
  for input in [Input.press(tool, from), :drag(from, to, 1), :release] { world.obey(input) }
}

// It takes a pause to change from one bat to another.
pub fn join(edit world: World, index: Int) {
  at = world.colony.bats[index].flight.at
  for input in [Input.set_paused(true), :tap(:listen, spot(at.x, at.y)), :set_paused(false)] {
    world.obey(input)
  }

  expect world.sight.companion == index
}

pub fn branch_places(world: World) -> List<Vec2> {
  world.colony.air.thicket.branches.map(branch => branch.rest.map(shading.round))
}

pub fn chorus_places(world: World) -> List<Vec2> {
  world.colony.air.crickets.choruses.map(chorus => chorus.at.map(shading.round))
}
