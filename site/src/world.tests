import shading { random, vec2 }
import ./life/fixtures { first_reach, percent_in_reach, play_to }
import ./life/land
import ./look/wings { LitBat }
import ./rules/steering { Flight }
import ./viewer/sounds

// Where a place in the world is in the window, before any zoom.
fn spot(x: F32, y: F32) -> Vec2 { vec2(x, y) / land.size }

fn World.branch_places(self) -> List<Vec2> {
  @colony.air.thicket.branches.map(branch => branch.rest.map(shading.round))
}

test "a tap hangs a branch, a drag moves it, and another tap takes it down" {
  var world = World(colony_size: 0)
  world.obey(:tap(:branch, spot(120, 70)))
  expect world.branch_places() == [vec2(120, 70)]

  world.obey(:press(:branch, spot(120, 70)))
  world.obey(:drag(spot(120, 70), spot(150, 40), 1))
  for _ in 0..180 { world.step() }
  expect world.branch_places() == [vec2(150, 40)]

  world.obey(:tap(:branch, spot(150, 40)))
  expect world.branch_places().is_empty()
}

test "a branch can't be hung in the rock, or dragged into it or out of the world" {
  var world = World(colony_size: 0)
  world.obey(:tap(:branch, spot(30, 112)))
  world.obey(:tap(:branch, spot(120, 70)))
  world.obey(:press(:branch, spot(120, 70)))
  world.obey(:drag(spot(120, 70), spot(30, 112), 1))
  world.obey(:drag(spot(30, 112), spot(120, -30), 1))
  expect world.branch_places() == [vec2(120, 70)]
}

fn World.chorus_places(self) -> List<Vec2> {
  @colony.air.crickets.choruses.map(chorus => chorus.at.map(shading.round))
}

fn World.drag_with(edit self, tool: Tool, from: Vec2, to: Vec2) {
  for input in [Input.press(tool, from), :drag(from, to, 1), :release] { @obey(input) }
}

test "five choruses leave the last four, and only a tap with Crickets takes one away" {
  var world = World(colony_size: 0)
  for x in [F32(90), 110, 130, 150, 170] { world.obey(:tap(:crickets, spot(x, 40))) }
  expect world.chorus_places() == [vec2(110, 40), vec2(130, 40), vec2(150, 40), vec2(170, 40)]

  for tool in [Tool.branch, :moths, :listen] {
    world.obey(:tap(tool, spot(130, 40)))
    world.drag_with(tool, spot(150, 40), spot(150, 60))
  }

  expect world.report().choruses == 4
  world.obey(:tap(:crickets, spot(130, 40)))
  expect world.chorus_places() == [vec2(110, 40), vec2(150, 40), vec2(170, 40)]
  expect world.report().choruses == 3 and world.branch_places() == [vec2(130, 40)]
}

test "a tap takes away the nearest chorus within 3 units, and farther off sets down another" {
  var world = World(colony_size: 0)
  for x in [F32(120), 123.1, 116.9] { world.obey(:tap(:crickets, spot(x, 40))) }
  world.obey(:tap(:crickets, spot(122, 40)))
  expect world.chorus_places() == [vec2(120, 40), vec2(117, 40)]
  world.obey(:tap(:crickets, spot(119, 40)))
  expect world.chorus_places() == [vec2(117, 40)]
  world.obey(:tap(:crickets, spot(116.9, 42.9)))
  expect world.chorus_places() == []
}

test "the switch sets the song of the next chorus, and of no other" {
  var world = World(colony_size: 0)
  world.obey(:tap(:crickets, spot(120, 40)))
  world.obey(:set_song(:high))
  world.obey(:tap(:crickets, spot(140, 40)))
  world.drag_with(:crickets, spot(120, 40), spot(100, 40))
  expect world.colony.air.crickets.choruses.map(chorus => chorus.song) == [:low, :high]
}

test "over a branch, Crickets drags the chorus and another tool drags the branch" {
  var world = World(colony_size: 0)
  world.obey(:tap(:branch, spot(120, 70)))
  world.obey(:tap(:crickets, spot(120, 70)))
  world.drag_with(:crickets, spot(122, 70), spot(121, 72))
  expect (world.chorus_places(), world.branch_places()) == ([vec2(121, 72)], [vec2(120, 70)])
  world.drag_with(:moths, spot(121, 72), spot(150, 40))
  expect (world.chorus_places(), world.branch_places()) == ([vec2(121, 72)], [vec2(150, 40)])

  // Any tool drags a branch that has no chorus by it.
  world.drag_with(:crickets, spot(118, 68), spot(160, 40))
  expect (world.chorus_places(), world.branch_places()) == ([vec2(121, 72)], [vec2(160, 40)])
}

test "a chorus can't be put or dragged into the cave, rock or a tree, or out of the world" {
  (x, y) = each((F32(30), F32(62)), (73, 80), (40, 110), (153, 94), (211, 40), (120, -3))
  var world = World(colony_size: 0)
  world.obey(:tap(:crickets, spot(x, y)))
  expect world.chorus_places() == []
  world.obey(:tap(:crickets, spot(75, 80)))
  world.drag_with(:crickets, spot(75, 80), spot(x, y))
  expect world.chorus_places() == [vec2(75, 80)]
}

test "T sets a chorus down by a bat, even while some are past the world's edge" {
  var world = World(colony_size: 50), strays = 0
  loop {
    world.step()
    if not world.colony.bats.any(bat => bat.is_flying() and 74 < bat.flight.at.x < 208) { break }
    strays += world.colony.bats.count(bat => bat.is_flying() and bat.flight.at.x > 209)
    world.obey(:tap_stream(:crickets))
    [chorus] = world.colony.air.crickets.choruses else panic("T sets down one")
    expect world.colony.bats.any(bat => bat.flight.at == chorus.at)
    world.obey(:tap_stream(:crickets))
  }

  expect strays > 100
}

test "two songs together deafen their reach of the river, until they're taken away" {
  set_time_limit(3m)
  var world = World()
  (low, high) = (spot(first_reach.x - 2, first_reach.y), spot(first_reach.x + 2, first_reach.y))
  play_to(edit world.colony, 20)
  for input in [Input.tap(:crickets, low), :set_song(:high), :tap(:crickets, high)] {
    world.obey(input)
  }

  play_to(edit world.colony, 25)
  expect percent_in_reach(edit world.colony, 40, (bat, now) => bat.picture.is_blank(now)) > 75

  deaf = world.report().deaf
  for at in [low, high] { world.obey(:tap(:crickets, at)) }
  play_to(edit world.colony, 45)
  expect deaf > 250 and world.report().choruses == 0 and world.report().deaf * 2 < deaf
}

test "the viewer joins the bat that's tapped, and rejoins the colony when it leaves" {
  var world = World(colony_size: 1)
  at = world.colony.bats[0].flight.at
  world.obey(:tap(:listen, spot(at.x + 40, at.y)))
  expect world.report().companion is none
  world.obey(:tap(:listen, spot(at.x + 4, at.y)))
  expect world.report().companion?.energy == world.colony.bats[0].store.level
  while world.colony.bats[0].is_flying() { world.step() }
  expect world.report().companion is none
}

test "with a companion, the detector plays that bat's calls and no others" {
  var world = World(colony_size: 50), callers = List<Int?>()
  world.obey(:tap_stream(:listen))
  for _ in 0..2 * ticks_per_second {
    world.step()
    if sounds.audible_call(world.colony, world.sight) is some(call) { callers.push(call.caller) }
  }

  expect 7 <= callers.size <= 11 and callers.all(caller => caller == world.sight.companion)
}

// It takes a pause to change from one bat to another.
fn World.join(edit self, index: Int) {
  at = @colony.bats[index].flight.at
  for input in [Input.set_paused(true), :tap(:listen, spot(at.x, at.y)), :set_paused(false)] {
    @obey(input)
  }

  expect @sight.companion == index
}

test "on every tick from the tap on, the lines are the echoes that the bat has just received" {
  var world = World(colony_size: 300), heard = List<(Int, Int, Vec2)>(), lines = 0
  for tick in 0..150 {
    world.step()
    for sounding in world.colony.soundings {
      for received in sounding.received {
        if received.echo.source == :rock {
          heard.push((tick, sounding.call.caller, received.echo.at))
        }
      }
    }

    if tick < 30 { continue }
    index = tick / 10 * 20
    if tick % 10 == 0 { world.join(index) }
    own = heard.filter(((when, hearer, _)) => hearer == index and tick - when < 14)
    expect world.sight.glimmers.map(glimmer => glimmer.at) == own.map(((_, _, at)) => at)
    lines += own.size
  }

  expect lines > 100
}

test "a chorus shows, and the card says so, just when the viewer's bat has heard it lately" {
  var world = World(colony_size: 300), last_heard = Map<Int, Int>(), answers = List<Bool>()
  world.obey(:tap(:crickets, spot(115, 60)))
  for tick in 0..240 {
    world.step()
    for sounding in world.colony.soundings {
      is_near = (sounding.call.from - vec2(115, 60)).length() < 30
      if is_near { last_heard[sounding.call.caller] = tick }
    }

    if tick % 40 != 39 { continue }
    for index in 0..300 by 5 {
      if not world.colony.bats[index].is_flying() { continue }
      world.join(index)
      has_heard = last_heard.get(index) is some(when) and tick - when < 45
      expect world.lit_choruses().is_empty() != has_heard
      expect world.report().companion?.hears_crickets == has_heard
      answers.push(has_heard)
    }

    world.obey(:rejoin)
    expect world.lit_choruses().size == 1
  }

  expect answers.count(answer => answer) > 50 and answers.count(answer => not answer) > 50
}

// The number of each chorus that trills in the next second, once for each trill.
fn World.second_of_trills(edit self) -> List<Int> {
  var numbers = List<Int>()
  for _ in 0..ticks_per_second {
    @step()
    numbers += sounds.trilling(@colony, @sight).map(chorus => chorus.number)
  }

  numbers.sorted()
}

test "each chorus that shows trills twice a second, and one that doesn't is silent" {
  var world = World(colony_size: 600)
  for at in [spot(100, 70), spot(110, 5), spot(110, 70)] { world.obey(:tap(:crickets, at)) }
  world.step()
  expect world.second_of_trills() == [0, 0, 2, 2]

  // The last to wake is still in the chamber.
  world.join(world.colony.bats.find_last_where(bat => bat.is_flying()) else panic("hundreds fly"))
  expect world.second_of_trills() == []
}

test "joining a bat, changing to another and rejoining don't change what any bat does" {
  var watched = World(colony_size: 300), unwatched = World(colony_size: 300)
  for tick in 0..120 {
    if tick == 10 { watched.join(20) }
    if tick == 50 { watched.join(280) }
    if tick == 90 { watched.obey(:rejoin) }
    watched.step()
    unwatched.step()
  }

  expect watched.colony.bats == unwatched.colony.bats and watched.report() == unwatched.report()
}

// Runs the world and its camera as the page does, at 60 frames a second.
fn World.show_frames(edit self, count: Int) {
  for _ in 0..count {
    if not @is_paused { @step() }
    @camera.glide(1.0 / 60)
  }
}

fn World.companion_flight(self) -> Flight {
  @colony.bats[@sight.companion else panic("the viewer is with a bat")].flight
}

// Whether all of the viewer's bat is in the window, apart from any that's past the world's edge.
fn World.shows_whole_bat(self) -> Bool {
  bat = @colony.bats[@sight.companion else panic("the viewer is with a bat")]
  quad = LitBat(bat, @sight, @colony.now).quad()
  every across in [quad.across, -quad.across] {
    every down in [quad.down, -quad.down] {
      corner = @camera.to_window((quad.center + across + down).max(vec2(0, 0)).min(land.size))
      -0.001 < corner.x < 1.001 and -0.001 < corner.y < 1.001
    }
  }
}

test "on an upright phone, a pause for a close look keeps the viewer's bat in view" {
  set_time_limit(2m)
  rightward = each(F32(1), -1)
  var world = World()
  world.camera.resize(390.0 / 844)
  world.show_frames(8 * ticks_per_second)
  world.obey(:tap(:listen, world.camera.to_window(vec2(100, 79))))
  world.show_frames(60)
  world.obey(:drag(vec2(0.5, 0.5), vec2(0.5, 0.5), 4))
  world.show_frames(60)
  while world.companion_flight().heading.x * rightward < 0.99 { world.show_frames(1) }

  world.obey(:set_paused(true))
  for seconds in [0, 1, 1, 3] {
    world.show_frames(seconds * 60)
    expect world.shows_whole_bat() and world.camera.view().size.y == 32.5
  }

  // The viewer can still drag the view off the bat, and it stays there.
  before = world.camera.view()
  world.drag_with(:listen, vec2(0.9, 0.5), vec2(0.1, 0.5))
  world.show_frames(300)
  moved = world.camera.view().top_left - before.top_left
  expect (moved - vec2(before.size.x * 0.8, 0)).length() < 0.01

  world.obey(:tap(:listen, world.camera.to_window(vec2(90, 80))))
  world.show_frames(300)
  expect (world.camera.to_window(world.companion_flight().at) - 0.5).length() < 0.01
  expect world.companion_flight().at.x < 95 and (world.camera.view().size.y - 130 / 1.9).abs() < 0.1
}

// Two songs and a branch deafen and slow some of the bats, which changes how the view follows them.
fn hindered_world() -> World {
  var world = World(colony_size: 60)
  for input in [
    Input.tap(:branch, spot(150, 76)),
    :tap(:crickets, spot(138, 70)),
    :set_song(:high),
    :tap(:crickets, spot(142, 70)),
  ] {
    world.obey(input)
  }

  world
}

// Windows run from five times as tall as they're wide, to five times as wide as they're tall.
fn any_aspect(seed: Int) -> F32 { shading.exp((random(seed) * 2 - 1) * shading.ln(5)) }

fn World.expect_bat_stays_in_view(edit self) {
  for _ in 0..3 * 60 {
    expect @shows_whole_bat()
    @show_frames(1)
  }
}

test "whenever play is paused, at any zoom and in any window, the viewer's bat stays in view" {
  set_time_limit(3m)
  start = hindered_world()
  for trial in 0..200 {
    var world = copy start
    world.obey(:tap_stream(:listen))
    world.camera.resize(any_aspect(trial * 4))
    world.obey(:drag(vec2(0.5, 0.5), vec2(0.5, 0.5), 1 + random(trial * 4 + 1) * 6))
    world.show_frames((random(trial * 4 + 2) * 450).to_int_clamped())
    world.obey(:set_paused(true))
    world.expect_bat_stays_in_view()

    // The viewer may turn their phone round.
    world.camera.resize(any_aspect(trial * 4 + 3))
    world.expect_bat_stays_in_view()
  }
}

test "a bat that's tapped in a pause stays in view while the view closes in on it" {
  var start = World(colony_size: 300), joined = 0
  for trial in 0..400 {
    start.show_frames(2)
    var world = copy start
    world.camera.resize(any_aspect(trial * 3))
    world.obey(:set_paused(true))
    world.obey(:tap(:listen, vec2(random(trial * 3 + 1), random(trial * 3 + 2))))
    if world.sight.companion is none or not world.shows_whole_bat() { continue }
    world.expect_bat_stays_in_view()
    joined += 1
  }

  expect joined > 100
}

fn World.is_card_sent(self) -> Bool? { @report().companion?.is_sent }

test "the card says that a bat has been sent from the tap until it gets there or gives up" {
  (is_outside, x, y) = each((true, F32(120), F32(40)), (false, F32(20), F32(8)))
  var world = World { colony: Colony(size: 1), sight: Sight(1) }, ticks = 0
  for _ in 0..ticks_per_second { world.step() }
  while is_outside and world.colony.bats[0].flight.at.x <= 90 { world.step() }
  world.join(0)
  expect world.is_card_sent() == false

  world.obey(:tap(:listen, spot(x, y)))
  while world.is_card_sent() == true {
    world.step()
    ticks += 1
  }

  has_arrived = (world.colony.bats[0].flight.at - vec2(x, y)).length() <= 5
  expect world.is_card_sent() == false and has_arrived == is_outside
  expect if is_outside { ticks < 300 } else { ticks == 600 }
}

test "in play, a tap on another bat sends the viewer's there, and no other tap or tool sends it" {
  var world = World(colony_size: 300)
  world.join(20)
  for at in [spot(40, 110), spot(153, 94)] { world.obey(:tap(:listen, at)) }
  for tool in [Tool.branch, :moths, :crickets] { world.obey(:tap(tool, spot(120, 40))) }
  expect world.colony.sending is none and world.sight.companion == 20
  expect world.branch_places() == [vec2(120, 40)]

  world.obey(:tap_stream(:listen))
  chosen = world.sight.companion else panic("T joins a bat")
  expect chosen != 20 and world.colony.sending is none

  other = world.colony.bats[280].flight.at
  world.obey(:tap(:listen, spot(other.x, other.y)))
  sent = world.colony.sending else panic("the tap was in the air")
  expect sent.bat == chosen
    and (sent.to - other).length() < 0.01
    and world.sight.companion == chosen
}

// The shaders draw the rock and the trees by these same distances. The places stop short of each
// tree's fork, which is closed.
test "a tap on any air that's drawn between the last two trees sends the viewer's bat" {
  var world = World(colony_size: 1), sent = List<Vec2>()
  world.join(0)
  for k in 0..21 * 25 {
    at = vec2(F32(156 + k % 21), F32(88 + k / 21))
    if min(land.rock_distance(at), land.tree_distance(at)) < 0.1 { continue }
    world.obey(:tap(:listen, spot(at.x, at.y)))
    expect world.colony.sending is some(sending) and (sending.to - at).length() < 0.01
    sent.push(at)
  }

  expect sent.size > 250 and sent.has(vec2(165, 105)) and sent.has(vec2(160, 107))
}

test "in a pause or with no bat, a tap joins a bat or rejoins the colony, and sends nobody" {
  var world = World(colony_size: 300)
  (first, second) = (world.colony.bats[20].flight.at, world.colony.bats[280].flight.at)
  world.obey(:tap(:listen, spot(first.x, first.y)))
  expect world.sight.companion == 20
  world.obey(:set_paused(true))
  world.obey(:tap(:listen, spot(second.x, second.y)))
  expect world.sight.companion == 280
  world.obey(:tap(:listen, spot(100, 5)))
  expect world.sight.companion is none and world.colony.sending is none
}

test "a sending outlasts a change of bat, shows on its own bat's card alone, and gives way to another" {
  var world = World(colony_size: 300)
  world.join(20)
  world.obey(:tap(:listen, spot(90, 20)))
  var stayed = copy world
  world.join(280)
  expect world.is_card_sent() == false
  for tick in 0..60 {
    if tick == 30 { world.obey(:rejoin) }
    world.step()
    stayed.step()
  }

  world.join(20)
  expect world.colony.bats == stayed.colony.bats and world.is_card_sent() == true
  world.join(280)
  world.obey(:tap(:listen, spot(90, 20)))
  expect world.is_card_sent() == true
  world.join(20)
  expect world.is_card_sent() == false
}

fn World.lit_moths(self) -> List<Vec2> {
  @sight.lit_moths(@colony.air.swarm, @colony.now).map(lit => lit.moth.at)
}

test "Moths releases none in rock or a tree, and otherwise twenty a tap, up to 120" {
  var world = World(colony_size: 0)
  for at in [spot(40, 110), spot(153, 94)] { world.obey(:tap(:moths, at)) }
  expect world.report().moths_aloft == 0
  for aloft in [20, 40, 60, 80, 100, 120, 120] {
    world.obey(:tap(:moths, spot(140, 20)))
    expect world.report().moths_aloft == aloft
  }
}

test "a tree's fork is drawn as air, but no tool works there" {
  fork = vec2(152, 101)
  expect land.rock_distance(fork) > 0 and land.tree_distance(fork) > 0
  var world = World(colony_size: 300)
  world.join(20)
  for tool in Tool.all { world.obey(:tap(tool, spot(fork.x, fork.y))) }
  expect world.branch_places() == [] and world.chorus_places() == []
  expect world.report().moths_aloft == 0
  expect world.colony.sending is none and world.sight.companion == 20
}

test "T does nothing with any tool while every flying bat is in the cave" {
  var world = World { colony: Colony(size: 300), sight: Sight(300) }
  for _ in 0..ticks_per_second { world.step() }
  flying = world.colony.bats.filter(bat => bat.is_flying())
  expect not flying.is_empty() and flying.all(bat => land.cave_distance(bat.flight.at) < 0)

  before = world.report()
  world.obey(:tap_stream(each(Tool.all)))
  expect world.report() == before and world.branch_places() == []
}

// A new moth takes the slot of the last one that was eaten, and once took its light too.
test "moths that no bat can hear are dark, even if they're released just after a catch" {
  var world = World(colony_size: 300)
  world.obey(:tap(:moths, spot(104, 70)))
  while world.colony.catches.is_empty() { world.step() }
  world.obey(:tap(:moths, spot(150, 5)))
  for _ in 0..30 {
    expect not world.lit_moths().is_empty() and world.lit_moths().all(at => at.y > 20)
    world.step()
  }
}

// Any input, at a place that may be a little outside the window.
fn any_input(seed: Int) -> Input {
  dice = List.filled_by(7, k => random(seed * 7 + k))
  (at, to) = (vec2(dice[0], dice[1]) * 1.2 - 0.1, vec2(dice[2], dice[3]) * 1.2 - 0.1)
  tool = Tool.all[(dice[4] * 4).to_int_clamped()]
  match (dice[5] * 12).to_int_clamped() {
    0 => :press(tool, at)
    1 | 2 => :drag(at, to, 0.5 + dice[6])
    3 => :release
    4 | 5 => :tap(tool, at)
    6 => :tap_stream(tool)
    7 => :rejoin
    8 => :set_rush(2 + (dice[6] * 69).to_int_clamped())
    9 => :set_song(if dice[6] < 0.5 { :low } else { :high })
    10 => :set_paused(dice[6] < 0.3)
    else => :new_gpu
  }
}

test "through three nights of any input, the viewer's bat is in the air and shows its own echoes" {
  set_time_limit(3m)
  var world = World(colony_size: 100), ticks_with_a_bat = 0, ticks_sent = 0
  while world.colony.night.number < 3 {
    now = world.colony.now
    expect now < 1800 * ticks_per_second
    if now % 10 == 0 { world.obey(any_input(now)) }
    world.step()
    expect world.branch_places().all(at => world.colony.air.land.clearance(at) > -1)
    expect world.chorus_places().all(at => world.colony.air.land.clearance(at) > -1)
    if world.colony.sending is some(sent) {
      expect world.colony.bats[sent.bat].is_flying() and world.colony.now - sent.since < 600
      ticks_sent += 1
    }

    index = world.sight.companion else continue
    bat = world.colony.bats[index]
    expect bat.is_flying() and world.report().companion?.number == index + 1
    expect world.sight.glimmers.all(glimmer => (glimmer.from - bat.flight.at).length() < 9)
    ticks_with_a_bat += 1
  }

  expect ticks_with_a_bat > 1000 and ticks_sent > 1000 and world.colony.air.swarm.eaten > 100
}
