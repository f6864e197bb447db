// What the page shows as the viewer joins a bat, changes to another, and rejoins the colony.
import math
import shading { Vec2, vec2 }
import test_tabs { BrowserTab, css, wait }
import ./life/bat { Bat }
import ./life/fixtures { first_reach }
import ./life/land
import ./life/shapes { taper }
import ./look/colors { of_band }
import ./looking {
  above_hill, above_stream, head_of_stream, mid_stream, beads, shows_high_chorus, colors_around,
  everywhere, lit_among, can_light, dark, develop, figures, light_at, light_near, lights_down,
  open_world, rock_face, shows_rock_face, shows_throat, tap, zoom_out,
}
import ./rules/pitch { Band }
import ./twins { Twins }
import ./viewer/tools { Tool }
import ./world { Input, World }

with test_tabs

// A deaf bat shows by its mark alone, which is from 232 to 253 by where it falls among the pixels.
const bare_mark = 230

// Whether a tap on a bat can pick no other.
fn is_apart(bat: Bat, twin: World) -> Bool {
  bat.is_flying()
    and twin.colony.bats.count(other => (other.flight.at - bat.flight.at).length() < 0.7) == 1
}

// The bats that have just heard bare rock, and can be tapped.
fn hearing_bats(twin: World) -> List<Bat> {
  twin.colony.bats.filter(bat => {
    rock = bat.picture.recall(:rock, twin.colony.now + 30) else return false
    land.rock_distance(rock.at).abs() < 0.4 and 1 < rock.at.x < 207 and is_apart(bat, twin)
  })
}

fn chamber_bat(twin: World) -> Bat {
  hearing_bats(twin).min_by(bat => (bat.flight.at - vec2(14, 70)).length())
    else panic("hundreds are hearing rock")
}

// A bat over the valley that has heard nothing near the cave lately, and won't in the next two
// frames. So it should leave the cave, the hill and the ribbon at the mouth dark.
fn valley_bat(twin: World) -> Bat? {
  var ahead = copy twin
  for _ in 0..8 { ahead.step() }
  echoes = twin.sight.past_glimmers() + ahead.sight.past_glimmers()
  near_cave = echoes.filter(echo => echo.at.x < 95 or can_light(echo, vec2(90, 82)))
  hearing_bats(twin).first_where(bat => {
    bat.flight.at.x > 125
      and bat.flight.at.y > 45
      and near_cave.all(echo => echo.hearer != bat.index)
  })
}

// A bat whose latest echoes were all in this band.
fn steady_bat(twin: World, band: Band) -> Bat? {
  others = twin.sight.past_glimmers().filter(echo => echo.color != of_band(band))
  hearing_bats(twin).first_where(bat => {
    bat.flight.at.y > 45 and others.all(echo => echo.hearer != bat.index)
  })
}

// A bat that once heard, but has been jammed for so long that no glow is left either.
fn deaf_bat(twin: World) -> Bat? {
  twin.colony.bats.first_where(bat => {
    bat.picture.is_blank(twin.colony.now - 10)
      and bat.picture.memories.any(memory => memory is not none)
      and is_apart(bat, twin)
  })
}

fn rock_heard_by(bat: Bat, twin: World) -> Vec2 {
  bat.picture.recall(:rock, twin.colony.now)?.at else panic("the bat has just heard rock")
}

// Places that are far from a bat, and from each of its echoes and the line that brings it back.
fn unheard_by(bat: Bat, twin: World) -> List<Vec2> {
  ear = bat.flight.at
  echoes = twin.sight.past_glimmers().filter(echo => echo.hearer == bat.index)
  everywhere().filter(at => {
    (at - ear).length() > 27
      and echoes.all(echo => not can_light(echo, at) and taper(at, echo.at, 0, ear, 0) > 1)
  })
}

// Taps a bat in a page that's zoomed out, and keeps it zoomed out. The twin stays with the colony,
// so that it can tell what every other bat has heard.
fn join(tab: BrowserTab, bat: Bat) {
  tab.click("Be a bat")
  tap(tab, bat.flight.at)
  zoom_out(tab)
}

fn back_wall(tab: BrowserTab) -> List<Int> {
  List.filled_by(16, k => light_near(tab, rock_face(vec2(11, F32(55 + k)), vec2(-1, 0))))
}

// A line from the chamber to the valley would have to cross this part of the hill.
fn hill(tab: BrowserTab) -> List<Int> { lights_down(tab, vec2(58, 50), 20) }

fn ribbon(tab: BrowserTab) -> List<Int> { lights_down(tab, vec2(90, 78), 4) }

fn is_dark(lights: [Int]) -> Bool { lights.all(light => light < dark) }

test "a paused viewer sees what each bat has just heard, and nothing that another did" {
  set_time_limit(20m)
  tab = open_world()
  var both = Twins(tab)
  develop(tab, frames: 2)
  both.pause()
  expect back_wall(tab).all(light => light > 60) and ribbon(tab).any(light => light > 60)
  (deaf, outside) = both.play_to_find(ahead => some((try deaf_bat(ahead), try valley_bat(ahead))))
  inside = chamber_bat(both.twin)

  join(tab, outside)
  develop(tab, frames: 1)
  expect is_dark(hill(tab))
  wait(900ms)
  develop(tab, frames: 1)
  expect is_dark(back_wall(tab)) and is_dark(ribbon(tab))
  expect light_near(tab, rock_heard_by(outside, both.twin)) > 60
  unheard = unheard_by(outside, both.twin)
  expect unheard.size > 150 and lit_among(tab, unheard) == []
  column = rock_heard_by(outside, both.twin).x
  valley = lights_down(tab, vec2(column, 60), 65)

  join(tab, deaf)
  develop(tab, frames: 1)
  expect light_near(tab, deaf.flight.at) > bare_mark
  expect is_dark(lights_round(tab, deaf.flight.at, 3))

  join(tab, inside)
  develop(tab, frames: 1)
  expect light_near(tab, rock_heard_by(inside, both.twin)) > 60

  // A bat's picture is the same, whichever was shown before it.
  join(tab, outside)
  develop(tab, frames: 1)
  expect is_dark(hill(tab)) and light_near(tab, rock_heard_by(inside, both.twin)) < dark
  expect lights_down(tab, vec2(column, 60), 65) == valley
}

// The light at each pixel of a circle, which any line to its center has to cross.
fn lights_round(tab: BrowserTab, center: Vec2, radius: F32) -> List<Int> {
  List.filled_by(
    80,
    k => light_at(tab, center + shading.direction(F32(k) / 80 * math.tau) * radius),
  )
}

test "a bat that hears nothing sees nothing, though others hear the land, a branch and the moths" {
  set_time_limit(12m)
  tab = open_world()
  var both = Twins(tab)
  both.pause()
  both.tap(:branch, above_stream)
  both.tap(:moths, above_stream + vec2(26, 0))
  deaf = both.play_to_find(ahead => {
    moths_heard = ahead.sight.lit_moths(ahead.colony.air.swarm, ahead.colony.now).size
    is_branch_heard = ahead.sight.glimmers.any(glimmer => (glimmer.at - above_stream).length() < 9)
    if moths_heard > 10 and is_branch_heard { deaf_bat(ahead) } else { none }
  })

  join(tab, deaf)
  develop(tab, frames: 1)
  expect light_near(tab, deaf.flight.at) > bare_mark

  branch = both.twin.colony.air.thicket.branches[0]
  leaves = List.filled_by(21, k => branch.at + branch.axis * (F32(k) / 2 - 5))
  moths = both.twin.colony.air.swarm.slots.filter_map(slot => slot?.at)
  bats = both.twin.colony.bats.filter(bat => bat.index % 15 == 0).map(bat => bat.flight.at)
  others = (everywhere() + leaves + moths + bats).filter(at => (at - deaf.flight.at).length() > 2)
  expect lit_among(tab, others) == []
}

test "the rock takes the color of the pitch that it's heard in" {
  set_time_limit(12m)
  tab = open_world()
  var both = Twins(tab)
  both.pause()
  for band in [0, 5] {
    bat = both.play_to_find(ahead => steady_bat(ahead, band))
    join(tab, bat)
    develop(tab, frames: 1)
    at = rock_heard_by(bat, both.twin)
    patch = colors_around(tab, at, 0.25)
    (red, blue) = (patch.sum(color => color.r), patch.sum(color => color.b))

    // The lowest band is ember, and the highest is ice.
    expect if band == 0 { red > blue * 3 / 2 } else { blue > red * 3 / 2 }
  }
}

test "joining a bat in play doesn't make the rock flare" {
  set_time_limit(12m)
  tab = open_world()
  var both = Twins(tab)
  develop(tab, frames: 2)
  before = back_wall(tab)
  both.pause()
  bat = both.play_to_find(valley_bat)
  tab.click("Play")
  join(tab, bat)
  for _ in 0..2 {
    develop(tab, frames: 1)
    for k, light in back_wall(tab) { expect light <= before[k] }
    expect is_dark(hill(tab))
  }

  wait(300ms)
  expect tab.is_visible("Rejoin the colony")
}

test "rejoining the colony in a pause lights the cave, and leaves the figures as they were" {
  set_time_limit(12m)
  tab = open_world()
  tab.click("Be a bat")
  tap(tab, mid_stream)
  wait(4s)
  develop(tab, frames: 1)
  tab.click("Pause")
  wait(300ms)
  expect tab.is_visible("Rejoin the colony")
  paused = figures(tab)

  tab.press("escape")
  zoom_out(tab)
  wait(900ms)
  develop(tab, frames: 1)
  roost = lights_down(tab, vec2(40, 40), 12)
  expect shows_throat(tab) and roost.count(light => light > 60) >= 6
  expect shows_rock_face(tab)
  expect figures(tab) == paused and not tab.is_visible("Rejoin the colony")
}

test "in a pause, a chorus shows with a bat that has heard it and with the colony, and not otherwise" {
  set_time_limit(20m)
  tab = open_world()
  var both = Twins(tab)
  both.pause()
  chorus = above_stream
  both.choose_high_song()
  both.tap(:crickets, chorus)
  both.play_for(1s)
  near = both.twin.colony.bats.first_where(bat => {
    (bat.flight.at - chorus).length() < 20 and is_apart(bat, both.twin)
  }) else panic("the stream runs by the chorus")

  join(tab, chamber_bat(both.twin))
  develop(tab, frames: 1)
  expect is_dark(beads(tab, chorus).map(color => max(color.r, color.b)))
  wait(300ms)
  expect tab.is_visible("Rejoin the colony") and not tab.has_text(css(".bat-card"), "crickets")

  join(tab, near)
  develop(tab, frames: 1)
  expect shows_high_chorus(tab, chorus)
  wait(300ms)
  expect tab.has_text(css(".bat-card p"), "Hears crickets")

  join(tab, chamber_bat(both.twin))
  wait(300ms)
  tab.click("Rejoin the colony")
  zoom_out(tab)
  develop(tab, frames: 1)
  expect shows_high_chorus(tab, chorus)
}

// Whether the white mark of the viewer's bat is at this pixel.
fn shows_mark(tab: BrowserTab, pixel: Vec2) -> Bool {
  develop(tab, frames: 2)
  color = tab.color_at(css("canvas"), F64(pixel.x), F64(pixel.y))
  min(color.r, min(color.g, color.b)) > 200
}

test "zoomed right in on an upright phone, a pause settles on the bat until the view is dragged" {
  set_time_limit(12m)
  tab = open_world()
  tab.resize(390, 844)
  wait(8s)
  tab.press("l")
  tab.point_at(css("canvas"), 338, 494)
  tab.pointer_down()
  tab.pointer_up()
  wait(2s)
  for _ in 0..20 { tab.scroll_by(css("canvas"), 0, -200) }
  wait(500ms)
  tab.click("Pause")
  wait(2s)
  expect shows_mark(tab, vec2(195, 422))

  tab.point_at(css("canvas"), 195, 422)
  tab.pointer_down()
  tab.point_at(css("canvas"), 295, 422)
  tab.pointer_up()
  wait(3s)
  expect shows_mark(tab, vec2(295, 422)) and not shows_mark(tab, vec2(195, 422))
}
