// What takes the colony, the tools and the light together. Each tool has its own tests in viewer/.
import shading { random, vec2 }
import ./life/fixtures { first_reach, percent_in_reach, play_to }
import ./viewer/acting { branch_places, chorus_places, spot }

test "two songs together deafen their reach of the river, until they're taken away" {
  set_time_limit(3m)
  var world = World()
  (low, high) = (spot(first_reach.x - 2, first_reach.y), spot(first_reach.x + 2, first_reach.y))
  play_to(edit world.colony, 20)
  for input in [Input.tap(:crickets, low), :set_song(:high), :tap(:crickets, high)] {
    world.obey(input)
  }

  play_to(edit world.colony, 25)
  expect percent_in_reach(edit world.colony, 40, (bat, now) => bat.picture.is_blank(now)) > 75

  deaf = world.report().deaf
  for at in [low, high] { world.obey(:tap(:crickets, at)) }
  play_to(edit world.colony, 45)
  expect deaf > 250 and world.report().choruses == 0 and world.report().deaf * 2 < deaf
}

fn World.lit_moths(self) -> List<Vec2> {
  @sight.lit_moths(@colony.air.swarm, @colony.now).map(lit => lit.moth.at)
}

// A new moth takes the slot of the last one that was eaten, and once took its light too.
test "moths that no bat can hear are dark, even if they're released just after a catch" {
  var world = World(colony_size: 300)
  world.obey(:tap(:moths, spot(104, 70)))
  while world.colony.catches.is_empty() { world.step() }
  world.obey(:tap(:moths, spot(150, 5)))
  for _ in 0..30 {
    expect not world.lit_moths().is_empty() and world.lit_moths().all(at => at.y > 20)
    world.step()
  }
}

// Any input, at a place that may be a little outside the window.
fn any_input(seed: Int) -> Input {
  dice = List.filled_by(7, k => random(seed * 7 + k))
  (at, to) = (vec2(dice[0], dice[1]) * 1.2 - 0.1, vec2(dice[2], dice[3]) * 1.2 - 0.1)
  tool = Tool.all[(dice[4] * 4).to_int_clamped()]
  match (dice[5] * 12).to_int_clamped() {
    0 => :press(tool, at)
    1 | 2 => :drag(at, to, 0.5 + dice[6])
    3 => :release
    4 | 5 => :tap(tool, at)
    6 => :tap_stream(tool)
    7 => :rejoin
    8 => :set_rush(2 + (dice[6] * 69).to_int_clamped())
    9 => :set_song(if dice[6] < 0.5 { :low } else { :high })
    10 => :set_paused(dice[6] < 0.3)
    else => :new_gpu
  }
}

test "through three nights of any input, the viewer's bat is in the air and shows its own echoes" {
  set_time_limit(3m)
  var world = World(colony_size: 100), ticks_with_a_bat = 0, ticks_sent = 0
  while world.colony.night.number < 3 {
    now = world.colony.now
    expect now < 1800 * ticks_per_second
    if now % 10 == 0 { world.obey(any_input(now)) }
    world.step()
    expect branch_places(world).all(at => world.colony.air.land.clearance(at) > -1)
    expect chorus_places(world).all(at => world.colony.air.land.clearance(at) > -1)
    if world.colony.sending is some(sent) {
      expect world.colony.bats[sent.bat].is_flying() and world.colony.now - sent.since < 600
      ticks_sent += 1
    }

    index = world.sight.companion else continue
    bat = world.colony.bats[index]
    expect bat.is_flying() and world.report().companion?.number == index + 1
    expect world.sight.glimmers.all(glimmer => (glimmer.from - bat.flight.at).length() < 9)
    ticks_with_a_bat += 1
  }

  expect ticks_with_a_bat > 1000 and ticks_sent > 1000 and world.colony.air.swarm.eaten > 100
}
