// What a viewer with only a keyboard can do and find out.
import shading { Vec2, vec2 }
import test_tabs { BrowserTab, css, role, wait }
import ./looking { added_figures, figure, open_world }
import ./twins { Twins }
import ./world { World }

with test_tabs

fn press_times(tab: BrowserTab, key: Str, times: Int) {
  for _ in 0..times { tab.press(key) }
}

// Where the crosshair is after this many steps right and down from the middle of the window.
fn aim(right: Int, down: Int) -> Vec2 { vec2(F32(20 + right), F32(20 + down)) / 40 }

// The twin is given by hand what a pointer would send, as a model of the keys. Any branch or moth
// that's out of place changes who jams whom, and `pause` then can't find the page's figures in the
// twin.
test "the keys hang, move and take down a branch, zoom and pan, and release moths where they aim" {
  set_time_limit(12m)
  tab = open_world()
  var both = Twins(tab)
  tab.press("tab")
  expect tab.is_focused(css("canvas")) and tab.count(css(".crosshair")) == 1
  both.pause()
  tab.focus(css("canvas"))

  tab.press("enter")
  both.twin.obey(:tap(:branch, aim(0, 0)))
  tab.key_down("shift")
  press_times(tab, "down", 4)
  tab.key_up("shift")
  both.twin.obey(:press(:branch, aim(0, 0)))
  both.twin.obey(:drag(aim(0, 0), aim(0, 4), 1))
  both.twin.obey(:release)

  press_times(tab, "left", 4)
  press_times(tab, "enter", 2)
  expect both.twin.colony.air.thicket.branches.map(branch => branch.rest) == [vec2(104, 78)]

  press_times(tab, "+", 2)
  tab.press("-")
  for scale in [F32(1.25), 1.25, 0.8] { both.twin.obey(:drag(aim(-4, 4), aim(-4, 4), scale)) }
  tab.press("shift+right")
  both.twin.obey(:drag(aim(-4, 4), aim(-3, 4), 1))
  tab.press("up")
  tab.press("m")
  tab.press("enter")
  both.twin.obey(:tap(:moths, aim(-3, 3)))

  both.play_for(2s)
  swarm = both.twin.colony.air.swarm
  expect swarm.released == 20
  expect added_figures(tab) == [("Moths", swarm.aloft()), ("Eaten", swarm.eaten)]
}

test "in a pause, the keys can join one bat and then another" {
  set_time_limit(12m)
  tab = open_world()
  var both = Twins(tab)
  both.pause()
  tab.focus(css("canvas"))
  tab.press("l")
  press_times(tab, "down", 3)
  var joined = Set<Int>()
  for right in 1..=2 {
    tab.press("right")
    tab.press("enter")
    wait(5s)
    both.twin.obey(:tap(:listen, aim(right, 3)))
    both.twin.camera.glide(5)
    index = both.twin.sight.companion else panic("the stream runs under the crosshair")
    expect tab.has_text(css(".bat-card h2"), "Bat {index + 1},")
    joined.add(index)
  }

  expect joined.size == 2
}

// How many pixels the crosshair's center is from the window's left edge.
fn crosshair_x(tab: BrowserTab) -> F64 {
  box = tab.bounding_box(css(".crosshair"))
  box.x + box.width / 2
}

test "a held Enter taps once, and the crosshair stops at the window's edge" {
  set_time_limit(12m)
  tab = open_world(is_paused: true)
  tab.press("m")
  tab.focus(css("canvas"))
  press_times(tab, "up", 10)
  tab.key_down("enter")
  for _ in 0..3 { tab.key_repeat("enter") }
  tab.key_up("enter")
  wait(300ms)
  expect figure(tab, "Moths") == 20

  press_times(tab, "right", 25)
  expect crosshair_x(tab) == 832
  tab.press("left")
  expect crosshair_x(tab).to_fixed(1) == "811.2"
}

test "Tab brings up every tooltip that a mouse can" {
  set_time_limit(12m)
  tab = open_world(is_paused: true)
  wait(300ms)
  var shown = Set<Text>()
  for _ in 0..16 {
    tab.press("tab")
    wait(500ms)
    for tip in tab.texts(role(:tooltip)) { shown.add(tip) }
  }

  expect shown.size == tab.count(css("[data-tip]")) and shown.has("45 bats set off each second")
}

test "T picks one bat throughout a pause, as About says, and a held P or S repeats" {
  set_time_limit(12m)
  tab = open_world(is_paused: true)
  tab.press("l")
  picked = List.filled_by(3, _ => {
    tab.press("t")
    wait(300ms)
    tab.texts(css(".bat-card h2"))[0]
  })

  expect Set.of(picked).size == 1
  for (key, pressed, repeated) in [("p", "Pause", "Play"), ("s", "Mute", "Hear the calls")] {
    tab.key_down(key)
    expect tab.is_visible(pressed)
    tab.key_repeat(key)
    expect tab.is_visible(repeated)
    tab.key_up(key)
  }

  tab.click("About")
  expect tab.has_text(css("dialog"), "outside the cave, and the same one throughout a pause")
}
