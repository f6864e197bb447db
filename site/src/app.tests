import shading { Vec2, vec2 }
import test_tabs { BrowserTab, becomes_true, css, open_tab, wait }
import ./life/land
import ./looking {
  above_stream, head_of_stream, can_light, everywhere, is_clear, is_empty_air, lit_among,
  colors_around, dark, develop, figure, figures, added_figures, usual_labels, shows_throat,
  light_at, light_near, lights_down, open_world, replace_gpu, shows_rock_face, tap, zoom_out,
}
import ./twins { Twins }
import ./world { World }

with test_tabs

fn count_green(tab: BrowserTab, at: Vec2) -> Int {
  colors_around(tab, at, 0.6).count(color => color.g > 60 and color.g > color.r)
}

// A place just inside the part of a tree's crown that's most heard, and one in the sky above it.
fn loudest_treetop(twin: World) -> (Vec2, Vec2) {
  (down, glimmers) = (vec2(0, 1), twin.sight.glimmers)
  tops = glimmers.filter(glimmer => {
    land.tree_distance(glimmer.at + down * 1.5) < -0.8
      and land.tree_distance(glimmer.at - down * 3) > 2.4
      and is_empty_air(twin, glimmer.at - down * 3, 2)
  })

  top = tops.max_by(top => glimmers.count(other => (other.at - top.at).length() < 3))
    else panic("hundreds of bats are over the trees")
  (top.at + down * 1.5, top.at - down * 3)
}

test "the first screen shows the bats, and the rock and the trees that they hear" {
  set_time_limit(12m)
  tab = open_world()
  var both = Twins(tab)
  develop(tab)
  both.pause()

  expect shows_throat(tab) and shows_rock_face(tab)
  (crown, sky) = loudest_treetop(both.twin)
  expect count_green(tab, crown) >= 8 and count_green(tab, sky) == 0

  // The sleepers' outlines make the roost change from pixel to pixel, which the bare wall doesn't.
  roost = List.filled_by(49, k => light_at(tab, vec2(40, 40 + F32(k) / 4)))
  changes = List.filled_by(48, k => (roost[k + 1] - roost[k]).abs())
  expect changes.count(change => change > 15) >= 24

  // The ribbon glows between the bats too, so it has no gaps.
  expect [F32(82), 86, 90, 94].all(x => light_at(tab, vec2(x, 80)) > 60)

  // No echo comes from the empty sky, or from deep in the hill.
  echoes = both.twin.sight.past_glimmers()
  unheard = everywhere().filter(at => {
    is_empty_air(both.twin, at, 9) and not echoes.any(glimmer => can_light(glimmer, at))
  })

  expect unheard.size > 40 and lit_among(tab, unheard) == []
  expect light_at(tab, vec2(30, 112)) < dark

  develop(tab, frames: 1)
  leaders = both.twin.colony.bats.filter(
    bat => bat.flight.at.x > 140 and not bat.picture.is_stale(both.twin.colony.now)
  )
  expect leaders.size >= 5 and leaders[..5].all(bat => light_near(tab, bat.flight.at) > 230)
}

test "a browser with no GPU is told so" {
  tab = open_tab("/")
  wait(1s)
  expect tab.is_visible("This page needs WebGPU.")
}

test "the wheel zooms in, and the view outlasts the loss of the GPU" {
  set_time_limit(12m)
  tab = open_world()
  develop(tab)
  expect light_at(tab, vec2(104, 122)) < 60

  // Zoomed in on the middle of the world, the ribbon runs along the bottom of the window.
  for _ in 0..20 { tab.scroll_by(css("canvas"), 0, -200) }
  replace_gpu(tab)
  develop(tab)
  expect lights_down(tab, vec2(104, 110), 19).count(light => light > 70) >= 8
}

test "a page that's paused before its first tick is lit, and again after the loss of the GPU" {
  set_time_limit(12m)
  tab = open_world(is_paused: true)
  develop(tab, frames: 1)
  expect shows_throat(tab) and shows_rock_face(tab)

  tab.click("Play")
  wait(300ms)
  tab.click("Pause")
  replace_gpu(tab)
  develop(tab, frames: 1)
  expect shows_throat(tab) and shows_rock_face(tab)
}

test "a branch that's hung by the stream shows green" {
  set_time_limit(12m)
  tab = open_world()
  var both = Twins(tab)
  develop(tab)
  both.pause()
  beside = List.filled_by(60, k => vec2(F32(96 + k % 15 * 2), F32(66 - k / 15 * 2)))
  at = beside.first_where(at => is_empty_air(both.twin, at, 3.5))
    else panic("few bats stray so far")
  expect colors_around(tab, at, 1.2).all(color => color.g < 80)
  tap(tab, at)
  tab.click("Play")
  wait(600ms)
  develop(tab)
  expect colors_around(tab, at, 1.2).count(color => color.g > 80 and color.g > color.r) >= 5
}

test "moths show yellow where bats can hear them, and not at all where none can" {
  set_time_limit(12m)
  tab = open_world()
  tab.click("Moths")
  tap(tab, vec2(100, 68))
  tap(tab, vec2(110, 20))
  develop(tab)
  expect colors_around(tab, vec2(100, 68), 1)
      .count(color => color.g > 150 and color.g > color.b + 20)
    >= 3
  expect colors_around(tab, vec2(110, 20), 1).all(color => color.g < dark)
}

test "the figures say where the bats are, and follow the controls" {
  set_time_limit(12m)
  tab = open_world()
  wait(300ms)
  expect tab.is_visible("Night 1, dusk. The colony pours out.")
  expect tab.texts(css(".figures dt")) == usual_labels
  expect tab.texts(css(".spectrum li")) == ["25", "30", "35", "40", "45", "50", "kHz"]

  // About 45 bats a second have set off for ten seconds, and none has reached the fields.
  flying = figure(tab, "Flying")
  expect 440 < flying < 490 and figure(tab, "Roosting") == 3000 - flying
  expect figure(tab, "Afield") == 0
  expect 50 < figure(tab, "Echoes lost") < 80 and figure(tab, "Deaf") < flying / 4

  tab.click("Pause")
  wait(300ms)
  paused = figures(tab)
  roosting = figure(tab, "Roosting")
  tab.press("m")
  tab.press("t")
  wait(1s)
  expect added_figures(tab) == [("Moths", 20), ("Eaten", 0)]
  expect usual_labels.all(label => figure(tab, label) == paused.get(label))

  tab.type("Rush", "2")
  tab.click("Hear the calls")
  expect tab.is_visible("Mute")
  tab.click("Play")
  wait(2s)
  expect 1 <= roosting - figure(tab, "Roosting") <= 6

  tab.click("About")
  expect tab.is_visible("What you're seeing")
  tab.click("Back to the bats")
  expect not tab.is_visible("What you're seeing")
}

// Where the front of the companion's last ring is, and that of its last echo on the way back. It's
// none unless they're both fresh and bright, with no bat over them.
fn call_and_echo(twin: World) -> (Vec2, Vec2)? {
  bat = twin.colony.bats[twin.sight.companion else panic("the tap was on the stream")]
  (ring, echo) = (try twin.sight.rings.last(), try twin.sight.glimmers.last())
  front = ring.quad().center + ring.quad().across - ring.heading * 0.4
  streak = echo.at.mix(bat.flight.at, echo.age / 14 - 0.03)
  is_fresh = 3 <= ring.age <= 6 and echo.age == ring.age and bat.intent.tactic == :cruise
  is_on_show =
    streak.x < land.size.x - 1 and is_clear(twin, front, 1.5) and is_clear(twin, streak, 1.5)
  if is_fresh and is_on_show { (front, streak) } else { none }
}

test "with one bat the cave goes dark, and that bat shows with its call, its echoes and its card" {
  set_time_limit(12m)
  tab = open_world()
  var both = Twins(tab)
  both.pause()
  both.tap(:listen, head_of_stream)
  develop(tab, frames: 2)
  both.play_for(600ms)
  (front, streak) = both.play_to_find(call_and_echo)

  zoom_out(tab)
  develop(tab, frames: 1)
  bat = both.twin.colony.bats[both.twin.sight.companion else panic("the tap was on the stream")]
  expect lights_down(tab, vec2(17, 55), 17).all(light => light < dark)
  expect light_near(tab, bat.flight.at) > 240
  expect light_near(tab, front) > 60 and light_near(tab, streak) > 40

  expect tab.texts(css(".bat-card h2")) == ["Bat {bat.index + 1}, at {25 + bat.band * 5} kHz"]
  expect tab.texts(css(".bat-card p")) == ["Hears far, and cruises"]
  expect tab.texts(css(".bat-card label")) == ["Energy {bat.store.level}"]
  tab.click("Rejoin the colony")
  wait(300ms)
  expect not tab.is_visible("Rejoin the colony")
}

test "a catch flashes where it happened, and is counted" {
  set_time_limit(12m)
  tab = open_world()
  var both = Twins(tab)
  both.pause()
  both.tap(:moths, above_stream)
  at = both.play_to_find(ahead => ahead.sight.puffs.last_where(puff => puff.age < 8)?.at)
  develop(tab)
  expect colors_around(tab, at, 0.3).all(color => color.g > 150)
  eaten = both.twin.colony.air.swarm.eaten
  expect eaten > 0 and added_figures(tab) == [("Moths", 20 - eaten), ("Eaten", eaten)]
}

test "the slider still gives the rush after the GPU has been away for a while" {
  set_time_limit(12m)
  tab = open_world()
  tab.type("Rush", "2")
  tab.lose_gpu(missing_for: 3s)
  expect becomes_true(3s, () => tab.is_visible("This page needs WebGPU."))
  expect becomes_true(3s, () => tab.is_visible("Pause"))
  wait(300ms)
  roosting = figure(tab, "Roosting")
  wait(2s)
  expect 1 <= roosting - figure(tab, "Roosting") <= 6
  expect tab.value("Rush") == "2"
}

// A screen has all that the page says, with how each of its buttons and fields is set.
test "the page comes back from the loss of its GPU with every control as it was left" {
  set_time_limit(12m)
  tab = open_world()
  for key in ["p", "m", "t", "l", "t", "s"] { tab.press(key) }
  tab.type("Rush", "70")
  tab.press("?")
  wait(2s)
  before = tab.screen()
  expect tab.is_visible("Rejoin the colony") and tab.is_visible("What you're seeing")

  tab.lose_gpu(missing_for: 3s)
  expect becomes_true(3s, () => tab.is_visible("This page needs WebGPU."))
  wait(3s)
  expect tab.screen() == before
}

test "a right click, which asks for the browser's menu, isn't a tap" {
  set_time_limit(12m)
  tab = open_world(is_paused: true)
  tab.click("Moths")
  tab.right_click(css("canvas"))
  tab.key_down("ctrl")
  tab.click(css("canvas"))
  tab.key_up("ctrl")
  wait(300ms)
  expect added_figures(tab) == []
  tab.click(css("canvas"))
  wait(300ms)
  expect added_figures(tab) == [("Moths", 20), ("Eaten", 0)]
}
