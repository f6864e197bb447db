import shading { vec2 }
import ../rules/calls { ticks_per_second }
import ../world { World }
import ./acting { branch_places, chorus_places, drag_with, join, spot }

test "a tap hangs a branch, a drag moves it, and another tap takes it down" {
  var world = World(colony_size: 0)
  world.obey(:tap(:branch, spot(120, 70)))
  expect branch_places(world) == [vec2(120, 70)]

  world.obey(:press(:branch, spot(120, 70)))
  world.obey(:drag(spot(120, 70), spot(150, 40), 1))
  for _ in 0..180 { world.step() }
  expect branch_places(world) == [vec2(150, 40)]

  world.obey(:tap(:branch, spot(150, 40)))
  expect branch_places(world).is_empty()
}

test "a branch can't be hung in the rock, or dragged into it or out of the world" {
  var world = World(colony_size: 0)
  world.obey(:tap(:branch, spot(30, 112)))
  world.obey(:tap(:branch, spot(120, 70)))
  world.obey(:press(:branch, spot(120, 70)))
  world.obey(:drag(spot(120, 70), spot(30, 112), 1))
  world.obey(:drag(spot(30, 112), spot(120, -30), 1))
  expect branch_places(world) == [vec2(120, 70)]
}

test "Moths releases none in rock or a tree, and otherwise twenty a tap, up to 120" {
  var world = World(colony_size: 0)
  for at in [spot(40, 110), spot(153, 94)] { world.obey(:tap(:moths, at)) }
  expect world.report().moths_aloft == 0
  for aloft in [20, 40, 60, 80, 100, 120, 120] {
    world.obey(:tap(:moths, spot(140, 20)))
    expect world.report().moths_aloft == aloft
  }
}

test "five choruses leave the last four, and only a tap with Crickets takes one away" {
  var world = World(colony_size: 0)
  for x in [F32(90), 110, 130, 150, 170] { world.obey(:tap(:crickets, spot(x, 40))) }
  expect chorus_places(world) == [vec2(110, 40), vec2(130, 40), vec2(150, 40), vec2(170, 40)]

  for tool in [Tool.branch, :moths, :listen] {
    world.obey(:tap(tool, spot(130, 40)))
    drag_with(edit world, tool, spot(150, 40), spot(150, 60))
  }

  expect world.report().choruses == 4
  world.obey(:tap(:crickets, spot(130, 40)))
  expect chorus_places(world) == [vec2(110, 40), vec2(150, 40), vec2(170, 40)]
  expect world.report().choruses == 3 and branch_places(world) == [vec2(130, 40)]
}

test "a tap takes away the nearest chorus within 3 units, and farther off sets down another" {
  var world = World(colony_size: 0)
  for x in [F32(120), 123.1, 116.9] { world.obey(:tap(:crickets, spot(x, 40))) }
  world.obey(:tap(:crickets, spot(122, 40)))
  expect chorus_places(world) == [vec2(120, 40), vec2(117, 40)]
  world.obey(:tap(:crickets, spot(119, 40)))
  expect chorus_places(world) == [vec2(117, 40)]
  world.obey(:tap(:crickets, spot(116.9, 42.9)))
  expect chorus_places(world) == []
}

test "the switch sets the song of the next chorus, and of no other" {
  var world = World(colony_size: 0)
  world.obey(:tap(:crickets, spot(120, 40)))
  world.obey(:set_song(:high))
  world.obey(:tap(:crickets, spot(140, 40)))
  drag_with(edit world, :crickets, spot(120, 40), spot(100, 40))
  expect world.colony.air.crickets.choruses.map(chorus => chorus.song) == [:low, :high]
}

test "over a branch, Crickets drags the chorus and another tool drags the branch" {
  var world = World(colony_size: 0)
  world.obey(:tap(:branch, spot(120, 70)))
  world.obey(:tap(:crickets, spot(120, 70)))
  drag_with(edit world, :crickets, spot(122, 70), spot(121, 72))
  expect (chorus_places(world), branch_places(world)) == ([vec2(121, 72)], [vec2(120, 70)])
  drag_with(edit world, :moths, spot(121, 72), spot(150, 40))
  expect (chorus_places(world), branch_places(world)) == ([vec2(121, 72)], [vec2(150, 40)])

  // Any tool drags a branch that has no chorus by it.
  drag_with(edit world, :crickets, spot(118, 68), spot(160, 40))
  expect (chorus_places(world), branch_places(world)) == ([vec2(121, 72)], [vec2(160, 40)])
}

test "a chorus can't be put or dragged into the cave, rock or a tree, or out of the world" {
  (x, y) = each((F32(30), F32(62)), (73, 80), (40, 110), (153, 94), (211, 40), (120, -3))
  var world = World(colony_size: 0)
  world.obey(:tap(:crickets, spot(x, y)))
  expect chorus_places(world) == []
  world.obey(:tap(:crickets, spot(75, 80)))
  drag_with(edit world, :crickets, spot(75, 80), spot(x, y))
  expect chorus_places(world) == [vec2(75, 80)]
}

test "a tree's fork is drawn as air, but no tool works there" {
  fork = vec2(152, 101)
  expect land.rock_distance(fork) > 0 and land.tree_distance(fork) > 0
  var world = World(colony_size: 300)
  join(edit world, 20)
  for tool in Tool.all { world.obey(:tap(tool, spot(fork.x, fork.y))) }
  expect branch_places(world) == [] and chorus_places(world) == []
  expect world.report().moths_aloft == 0
  expect world.colony.sending is none and world.sight.companion == 20
}

test "T sets a chorus down by a bat, even while some are past the world's edge" {
  var world = World(colony_size: 50), strays = 0
  loop {
    world.step()
    if not world.colony.bats.any(bat => bat.is_flying() and 74 < bat.flight.at.x < 208) { break }
    strays += world.colony.bats.count(bat => bat.is_flying() and bat.flight.at.x > 209)
    world.obey(:tap_stream(:crickets))
    [chorus] = world.colony.air.crickets.choruses else panic("T sets down one")
    expect world.colony.bats.any(bat => bat.flight.at == chorus.at)
    world.obey(:tap_stream(:crickets))
  }

  expect strays > 100
}

test "T does nothing with any tool while every flying bat is in the cave" {
  var world = World.at_dusk(300)
  for _ in 0..ticks_per_second { world.step() }
  flying = world.colony.bats.filter(bat => bat.is_flying())
  expect not flying.is_empty() and flying.all(bat => land.cave_distance(bat.flight.at) < 0)

  before = world.report()
  world.obey(:tap_stream(each(Tool.all)))
  expect world.report() == before and branch_places(world) == []
}
