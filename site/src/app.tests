import test_tabs { BrowserTab, css, open_tab, wait }
import ./looking { colors_around, develop, light_at, lights_down, open_world, tap }

with test_tabs

// Nothing that's unlit is brighter than this.
const dark = 25

test "the first screen shows the bats, and the rock and the trees that they hear" {
  set_time_limit(12m)
  tab = open_world()
  develop(tab)

  stream = [84.0, 88.0, 92.0, 96.0].flat_map(x => lights_down(tab, x, 76, 84))
  expect stream.count(light => light > 150) >= 2
  cave_floor = lights_down(tab, 60, 83, 86)
  expect cave_floor.any(light => light > 100)
  treetop = lights_down(tab, 106, 95, 98)
  expect treetop.any(light => light > 70)

  roost = lights_down(tab, 30, 42, 46)
  expect roost.any(light => light > 100)

  // The ribbon glows between the bats too, so it has no gaps.
  expect [82.0, 86.0, 90.0, 94.0].all(x => light_at(tab, x, 80) > 60)

  // No echo comes from the empty sky, or from deep in the hill.
  expect light_at(tab, 110, 25) < dark
  expect light_at(tab, 30, 112) < dark
}

test "a browser with no GPU is told so" {
  tab = open_tab("/")
  wait(1s)
  expect tab.is_visible("This page needs WebGPU.")
}

test "the wheel zooms in, and the view outlasts the loss of the GPU" {
  set_time_limit(12m)
  tab = open_world()
  develop(tab)
  expect light_at(tab, 104, 122) < 60

  // Zoomed in on the middle of the world, the ribbon runs along the bottom of the window.
  for _ in 0..20 { tab.scroll_by(css("canvas"), 0, -200) }
  tab.lose_gpu(missing_for: 1s)
  wait(2200ms)
  develop(tab)
  expect lights_down(tab, 104, 110, 129).count(light => light > 70) >= 8
}

test "a branch that's hung by the stream shows green" {
  set_time_limit(12m)
  tab = open_world()
  develop(tab)
  expect colors_around(tab, 100, 66, 1.2).all(color => color.g < 80)
  tap(tab, 100, 66)
  wait(600ms)
  develop(tab)
  expect colors_around(tab, 100, 66, 1.2).count(color => color.g > 80 and color.g > color.r) >= 5
}

test "moths show yellow where bats can hear them, and not at all where none can" {
  set_time_limit(12m)
  tab = open_world()
  tab.click("Moths")
  tap(tab, 100, 68)
  tap(tab, 110, 20)
  develop(tab)
  expect colors_around(tab, 100, 68, 1).count(color => color.g > 150 and color.g > color.b + 20)
    >= 3
  expect colors_around(tab, 110, 20, 1).all(color => color.g < dark)
}

fn figures(tab: BrowserTab) -> List<Int> {
  tab.texts(css(".figures dd")).filter_map(text => text.replace(",", "").replace("%", "").to_int())
}

test "the figures say where the bats are, and follow the controls" {
  set_time_limit(12m)
  tab = open_world()
  wait(300ms)
  expect tab.is_visible("Night 1, dusk. The colony pours out.")
  expect tab.texts(css(".figures dt")) == ["Roosting", "Flying", "Afield", "Echoes lost"]
  expect tab.texts(css(".spectrum li")) == ["25", "30", "35", "40", "45", "50", "kHz"]

  // About 45 bats a second have set off for ten seconds, and none has reached the fields.
  [roosting, flying, afield, lost] = figures(tab) else panic("there are four figures")
  expect 440 < flying < 490 and roosting == 3000 - flying and afield == 0
  expect 50 < lost < 80

  tab.click("Pause")
  wait(300ms)
  paused = figures(tab)
  tab.press("m")
  tab.press("t")
  wait(1s)
  expect figures(tab) == paused + [20, 0]

  tab.type("Rush", "2")
  tab.click("Hear the calls")
  expect tab.is_visible("Mute")
  tab.click("Play")
  wait(2s)
  expect 1 <= paused[0] - figures(tab)[0] <= 6

  tab.click("About")
  expect tab.is_visible("What you're seeing")
  tab.click("Back to the bats")
  expect not tab.is_visible("What you're seeing")
}

test "with one bat the cave goes dark, and that bat and its card show" {
  set_time_limit(12m)
  tab = open_world()
  tab.click("Be a bat")
  tap(tab, 110, 77)
  wait(300ms)
  expect tab.has_text(css(".bat-card h2"), "kHz")
  expect tab.has_text(css(".bat-card label"), "Energy")
  develop(tab)

  // While it's paused, zooming right out puts everything back in its usual place.
  tab.click("Pause")
  for _ in 0..8 { tab.scroll_by(css("canvas"), 0, 200) }
  develop(tab)
  expect lights_down(tab, 17, 55, 72).all(light => light < dark)

  // Its thread is a pixel wide, so this looks at every pixel across its path.
  across_path = List.filled_by(64, k => light_at(tab, 118, 68 + F64(k) / 4))
  expect across_path.any(light => light > 60)

  tab.click("Rejoin the colony")
  wait(300ms)
  expect not tab.is_visible("Rejoin the colony")
}
