import ../rules/calls { ticks_per_second }
import ../world { World }
import ./acting { join, spot }

test "with a companion, the detector plays that bat's calls and no others" {
  var world = World(colony_size: 50), callers = List<Int?>()
  world.obey(:tap_stream(:listen))
  for _ in 0..2 * ticks_per_second {
    world.step()
    if audible_call(world.colony, world.sight) is some(call) { callers.push(call.caller) }
  }

  expect 7 <= callers.size <= 11 and callers.all(caller => caller == world.sight.companion)
}

// The number of each chorus that trills in the next second, once for each trill.
fn second_of_trills(edit world: World) -> List<Int> {
  var numbers = List<Int>()
  for _ in 0..ticks_per_second {
    world.step()
    numbers += trilling(world.colony, world.sight).map(chorus => chorus.number)
  }

  numbers.sorted()
}

test "each chorus that shows trills twice a second, and one that doesn't is silent" {
  var world = World(colony_size: 600)
  for at in [spot(100, 70), spot(110, 5), spot(110, 70)] { world.obey(:tap(:crickets, at)) }
  world.step()
  expect second_of_trills(edit world) == [0, 0, 2, 2]

  // The last to wake is still in the chamber.
  join(
    edit world,
    world.colony.bats.find_last_where(bat => bat.is_flying()) else panic("hundreds fly"),
  )
  expect second_of_trills(edit world) == []
}
