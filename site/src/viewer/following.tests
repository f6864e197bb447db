// How the camera keeps the viewer's bat in view.
import shading { random, vec2 }
import ../life/land
import ../look/wings { LitBat }
import ../rules/calls { ticks_per_second }
import ../rules/steering { Flight }
import ../world { Input, World }
import ./acting { drag_with, spot }

// Runs the world and its camera as the page does, at 60 frames a second.
fn show_frames(edit world: World, count: Int) {
  for _ in 0..count {
    if not world.is_paused { world.step() }
    world.camera.glide(1.0 / 60)
  }
}

fn companion_flight(world: World) -> Flight {
  world.colony.bats[world.sight.companion else panic("the viewer is with a bat")].flight
}

// Whether all of the viewer's bat is in the window, apart from any that's past the world's edge.
fn shows_whole_bat(world: World) -> Bool {
  bat = world.colony.bats[world.sight.companion else panic("the viewer is with a bat")]
  quad = LitBat(bat, world.sight, world.colony.now).quad()
  every across in [quad.across, -quad.across] {
    every down in [quad.down, -quad.down] {
      corner = world.camera.to_window((quad.center + across + down).max(vec2(0, 0)).min(land.size))
      -0.001 < corner.x < 1.001 and -0.001 < corner.y < 1.001
    }
  }
}

test "on an upright phone, a pause for a close look keeps the viewer's bat in view" {
  set_time_limit(2m)
  rightward = each(F32(1), -1)
  var world = World()
  world.camera.resize(390.0 / 844)
  show_frames(edit world, 8 * ticks_per_second)
  world.obey(:tap(:listen, world.camera.to_window(vec2(100, 79))))
  show_frames(edit world, 60)
  world.obey(:drag(vec2(0.5, 0.5), vec2(0.5, 0.5), 4))
  show_frames(edit world, 60)
  while companion_flight(world).heading.x * rightward < 0.99 { show_frames(edit world, 1) }

  world.obey(:set_paused(true))
  for seconds in [0, 1, 1, 3] {
    show_frames(edit world, seconds * 60)
    expect shows_whole_bat(world) and world.camera.view().size.y == 32.5
  }

  // The viewer can still drag the view off the bat, and it stays there.
  before = world.camera.view()
  drag_with(edit world, :listen, vec2(0.9, 0.5), vec2(0.1, 0.5))
  show_frames(edit world, 300)
  moved = world.camera.view().top_left - before.top_left
  expect (moved - vec2(before.size.x * 0.8, 0)).length() < 0.01

  world.obey(:tap(:listen, world.camera.to_window(vec2(90, 80))))
  show_frames(edit world, 300)
  expect (world.camera.to_window(companion_flight(world).at) - 0.5).length() < 0.01
  expect companion_flight(world).at.x < 95 and (world.camera.view().size.y - 130 / 1.9).abs() < 0.1
}

// Two songs and a branch deafen and slow some of the bats, which changes how the view follows them.
fn hindered_world() -> World {
  var world = World(colony_size: 60)
  for input in [
    Input.tap(:branch, spot(150, 76)),
    :tap(:crickets, spot(138, 70)),
    :set_song(:high),
    :tap(:crickets, spot(142, 70)),
  ] {
    world.obey(input)
  }

  world
}

// Windows run from five times as tall as they're wide, to five times as wide as they're tall.
fn any_aspect(seed: Int) -> F32 { shading.exp((random(seed) * 2 - 1) * shading.ln(5)) }

fn expect_bat_stays_in_view(edit world: World) {
  for _ in 0..3 * 60 {
    expect shows_whole_bat(world)
    show_frames(edit world, 1)
  }
}

test "whenever play is paused, at any zoom and in any window, the viewer's bat stays in view" {
  set_time_limit(3m)
  start = hindered_world()
  for trial in 0..200 {
    var world = copy start
    world.obey(:tap_stream(:listen))
    world.camera.resize(any_aspect(trial * 4))
    world.obey(:drag(vec2(0.5, 0.5), vec2(0.5, 0.5), 1 + random(trial * 4 + 1) * 6))
    show_frames(edit world, (random(trial * 4 + 2) * 450).to_int_clamped())
    world.obey(:set_paused(true))
    expect_bat_stays_in_view(edit world)

    // The viewer may turn their phone round.
    world.camera.resize(any_aspect(trial * 4 + 3))
    expect_bat_stays_in_view(edit world)
  }
}

test "a bat that's tapped in a pause stays in view while the view closes in on it" {
  var start = World(colony_size: 300), joined = 0
  for trial in 0..400 {
    show_frames(edit start, 2)
    var world = copy start
    world.camera.resize(any_aspect(trial * 3))
    world.obey(:set_paused(true))
    world.obey(:tap(:listen, vec2(random(trial * 3 + 1), random(trial * 3 + 2))))
    if world.sight.companion is none or not shows_whole_bat(world) { continue }
    expect_bat_stays_in_view(edit world)
    joined += 1
  }

  expect joined > 100
}
