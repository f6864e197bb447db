// Joining a bat and leaving it. sending.tests and following.tests have the rest of Be a bat.
import shading { vec2 }
import ../world { World }
import ./acting { join, spot }

test "the viewer joins the bat that's tapped, and rejoins the colony when it leaves" {
  var world = World(colony_size: 1)
  at = world.colony.bats[0].flight.at
  world.obey(:tap(:listen, spot(at.x + 40, at.y)))
  expect world.report().companion is none
  world.obey(:tap(:listen, spot(at.x + 4, at.y)))
  expect world.report().companion?.energy == world.colony.bats[0].store.level
  while world.colony.bats[0].is_flying() { world.step() }
  expect world.report().companion is none
}

test "in a pause or with no bat, a tap joins a bat or rejoins the colony, and sends nobody" {
  var world = World(colony_size: 300)
  (first, second) = (world.colony.bats[20].flight.at, world.colony.bats[280].flight.at)
  world.obey(:tap(:listen, spot(first.x, first.y)))
  expect world.sight.companion == 20
  world.obey(:set_paused(true))
  world.obey(:tap(:listen, spot(second.x, second.y)))
  expect world.sight.companion == 280
  world.obey(:tap(:listen, spot(100, 5)))
  expect world.sight.companion is none and world.colony.sending is none
}

test "joining a bat, changing to another and rejoining don't change what any bat does" {
  var watched = World(colony_size: 300), unwatched = World(colony_size: 300)
  for tick in 0..120 {
    if tick == 10 { join(edit watched, 20) }
    if tick == 50 { join(edit watched, 280) }
    if tick == 90 { watched.obey(:rejoin) }
    watched.step()
    unwatched.step()
  }

  expect watched.colony.bats == unwatched.colony.bats and watched.report() == unwatched.report()
}

test "on every tick from the tap on, the lines are the echoes that the bat has just received" {
  var world = World(colony_size: 300), heard = List<(Int, Int, Vec2)>(), lines = 0
  for tick in 0..150 {
    world.step()
    for sounding in world.colony.soundings {
      for received in sounding.received {
        if received.echo.source == :rock {
          heard.push((tick, sounding.call.caller, received.echo.at))
        }
      }
    }

    if tick < 30 { continue }
    index = tick / 10 * 20
    if tick % 10 == 0 { join(edit world, index) }
    own = heard.filter(((when, hearer, _)) => hearer == index and tick - when < 14)
    expect world.sight.glimmers.map(glimmer => glimmer.at) == own.map(((_, _, at)) => at)
    lines += own.size
  }

  expect lines > 100
}

test "a chorus shows, and the card says so, just when the viewer's bat has heard it lately" {
  var world = World(colony_size: 300), last_heard = Map<Int, Int>(), answers = List<Bool>()
  world.obey(:tap(:crickets, spot(115, 60)))
  for tick in 0..240 {
    world.step()
    for sounding in world.colony.soundings {
      is_near = (sounding.call.from - vec2(115, 60)).length() < 30
      if is_near { last_heard[sounding.call.caller] = tick }
    }

    if tick % 40 != 39 { continue }
    for index in 0..300 by 5 {
      if not world.colony.bats[index].is_flying() { continue }
      join(edit world, index)
      has_heard = last_heard.get(index) is some(when) and tick - when < 45
      expect world.lit_choruses().is_empty() != has_heard
      expect world.report().companion?.hears_crickets == has_heard
      answers.push(has_heard)
    }

    world.obey(:rejoin)
    expect world.lit_choruses().size == 1
  }

  expect answers.count(answer => answer) > 50 and answers.count(answer => not answer) > 50
}
