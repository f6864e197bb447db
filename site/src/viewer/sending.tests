// Which taps send the viewer's bat, and what its card then says. life/sending.tests has its flight.
import shading { Vec2, vec2 }
import ../life/land
import ../rules/calls { ticks_per_second }
import ../world { World }
import ./acting { branch_places, join, spot }
import ./tools { Tool }

fn is_card_sent(world: World) -> Bool? { world.report().companion?.is_sent }

test "the card says that a bat has been sent from the tap until it gets there or gives up" {
  (is_outside, x, y) = each((true, F32(120), F32(40)), (false, F32(20), F32(8)))
  var world = World.at_dusk(1), ticks = 0
  for _ in 0..ticks_per_second { world.step() }
  while is_outside and world.colony.bats[0].flight.at.x <= 90 { world.step() }
  join(edit world, 0)
  expect is_card_sent(world) == false

  world.obey(:tap(:listen, spot(x, y)))
  while is_card_sent(world) == true {
    world.step()
    ticks += 1
  }

  has_arrived = (world.colony.bats[0].flight.at - vec2(x, y)).length() <= 5
  expect is_card_sent(world) == false and has_arrived == is_outside
  expect if is_outside { ticks < 300 } else { ticks == 600 }
}

test "in play, a tap on another bat sends the viewer's there, and no other tap or tool sends it" {
  var world = World(colony_size: 300)
  join(edit world, 20)
  for at in [spot(40, 110), spot(153, 94)] { world.obey(:tap(:listen, at)) }
  for tool in [Tool.branch, :moths, :crickets] { world.obey(:tap(tool, spot(120, 40))) }
  expect world.colony.sending is none and world.sight.companion == 20
  expect branch_places(world) == [vec2(120, 40)]

  world.obey(:tap_stream(:listen))
  chosen = world.sight.companion else panic("T joins a bat")
  expect chosen != 20 and world.colony.sending is none

  other = world.colony.bats[280].flight.at
  world.obey(:tap(:listen, spot(other.x, other.y)))
  sent = world.colony.sending else panic("the tap was in the air")
  expect sent.bat == chosen
    and (sent.to - other).length() < 0.01
    and world.sight.companion == chosen
}

// The shaders draw the rock and the trees by these same distances. The places stop short of each
// tree's fork, which is closed.
test "a tap on any air that's drawn between the last two trees sends the viewer's bat" {
  var world = World(colony_size: 1), sent = List<Vec2>()
  join(edit world, 0)
  for k in 0..21 * 25 {
    at = vec2(F32(156 + k % 21), F32(88 + k / 21))
    if min(land.rock_distance(at), land.tree_distance(at)) < 0.1 { continue }
    world.obey(:tap(:listen, spot(at.x, at.y)))
    expect world.colony.sending is some(sending) and (sending.to - at).length() < 0.01
    sent.push(at)
  }

  expect sent.size > 250 and sent.has(vec2(165, 105)) and sent.has(vec2(160, 107))
}

test "a sending outlasts a change of bat, shows on its own bat's card alone, and gives way to another" {
  var world = World(colony_size: 300)
  join(edit world, 20)
  world.obey(:tap(:listen, spot(90, 20)))
  var stayed = copy world
  join(edit world, 280)
  expect is_card_sent(world) == false
  for tick in 0..60 {
    if tick == 30 { world.obey(:rejoin) }
    world.step()
    stayed.step()
  }

  join(edit world, 20)
  expect world.colony.bats == stayed.colony.bats and is_card_sent(world) == true
  join(edit world, 280)
  world.obey(:tap(:listen, spot(90, 20)))
  expect is_card_sent(world) == true
  join(edit world, 20)
  expect is_card_sent(world) == false
}
