// What the page does with the Crickets tool.
import shading { direction, vec2 }
import test_tabs { BrowserTab, becomes_true, css, wait }
import ./life/fixtures { first_reach }
import ./looking {
  near_stream, color_at, colors_around, dark, develop, figure, figures, open_world,
  shows_high_chorus, tap,
}
import ./rules/hearing { Source }
import ./twins { Twins }
import ./world { World }

with test_tabs

fn choruses(tab: BrowserTab) -> Int? {
  wait(300ms)
  figures(tab).get("Crickets")
}

fn chosen(tab: BrowserTab) -> List<Text> { tab.texts(css(`[aria-pressed="true"]`)) }

test "taps in a pause set down up to four choruses, and the figure counts them" {
  set_time_limit(12m)
  tab = open_world(is_paused: true)
  tab.click("Crickets")
  (in_cave, in_rock, in_tree) = (vec2(30, 62), vec2(40, 110), vec2(153, 94))
  for at in [in_cave, in_rock, in_tree] { tap(tab, at) }
  expect choruses(tab) is none
  for x in [F32(90), 110, 130, 150, 170] { tap(tab, vec2(x, 50)) }
  expect choruses(tab) == 4

  tab.click("Branch")
  tap(tab, vec2(130, 50))
  expect choruses(tab) == 4
  tab.press("c")
  tap(tab, vec2(130, 50))
  expect choruses(tab) == 3
}

test "the switch is there only with Crickets, and it and the choruses outlast the loss of the GPU" {
  set_time_limit(12m)
  tab = open_world(is_paused: true)
  expect not tab.is_visible("Low") and not tab.is_visible("High")
  tab.press("c")
  expect chosen(tab) == ["Crickets", "Low"]
  tab.click("High")
  tab.press("t")
  tab.press("b")
  expect chosen(tab) == ["Branch"]

  tab.lose_gpu(missing_for: 3s)
  expect becomes_true(3s, () => tab.is_visible("This page needs WebGPU."))
  expect becomes_true(3s, () => tab.is_visible("Play"))
  tab.press("c")
  expect chosen(tab) == ["Crickets", "High"] and choruses(tab) == 1
}

// Each drag shows in that the next tap, where it ended, takes the chorus away.
test "a mouse, a finger and the crosshair can each set down a chorus, drag it and take it away" {
  set_time_limit(12m)
  tab = open_world(is_paused: true, has_touch: true)
  canvas = css("canvas")
  tab.press("c")
  tap(tab, vec2(120, 50))
  expect choruses(tab) == 1
  tab.pointer_down()
  tab.point_at(canvas, 560, 200)
  tab.pointer_up()
  tap(tab, vec2(140, 50))
  expect choruses(tab) is none

  tab.finger_down(canvas, 480, 200)
  tab.finger_up()
  expect choruses(tab) == 1
  tab.finger_down(canvas, 480, 200)
  tab.finger_move(canvas, 560, 200)
  tab.finger_up()
  tab.finger_down(canvas, 560, 200)
  tab.finger_up()
  expect choruses(tab) is none

  tab.focus(canvas)
  tab.press("enter")
  expect choruses(tab) == 1
  for key in ["shift+right", "shift+right", "enter"] { tab.press(key) }
  expect choruses(tab) is none
}

test "a pinch that starts on a chorus lets go of it, and zooms" {
  set_time_limit(12m)
  tab = open_world(is_paused: true, has_touch: true)
  canvas = css("canvas")
  tab.press("c")
  tab.finger_down(canvas, 480, 200)
  tab.finger_up()
  expect choruses(tab) == 1

  tab.finger_down(canvas, 480, 200)
  tab.finger_down(canvas, 560, 200, finger: 2)
  tab.finger_move(canvas, 640, 200, finger: 2)
  for finger in [1, 2] { tab.finger_up(finger: finger) }
  expect choruses(tab) == 1

  // These 20 pixels were 5 units, and at twice the zoom they're within the 3 that pick a chorus.
  tab.finger_down(canvas, 460, 200)
  tab.finger_up()
  expect choruses(tab) is none
}

// The twin's songs have to be the page's, or `pause` can't find the page's figures in it.
test "Deaf counts the flying bats that have no recent echo, as two songs jam the stream" {
  set_time_limit(12m)
  tab = open_world()
  var both = Twins(tab)
  both.pause()
  both.tap(:crickets, near_stream)
  both.choose_high_song()
  both.tap(:crickets, near_stream + vec2(13, 0))
  both.play_for(2s)
  deaf = both.twin.colony.bats.count(bat => {
    bat.is_flying()
      and Source.all.all(source => bat.picture.recall(source, both.twin.colony.now) is none)
  })

  expect deaf > 50 and figure(tab, "Deaf") == deaf
}

test "a chorus that's set down in a pause shows once a bat hears it, and never if none can" {
  set_time_limit(12m)
  tab = open_world(is_paused: true)
  develop(tab, frames: 1)
  before = colors_around(tab, first_reach, 1.2)
  tab.press("c")
  tab.click("High")
  tap(tab, first_reach)
  expect choruses(tab) == 1 and tab.count(css(".ripple")) == 1
  tap(tab, vec2(110, 12))
  develop(tab, frames: 1)
  expect colors_around(tab, first_reach, 1.2) == before and not shows_high_chorus(tab, first_reach)

  tab.click("Hear the calls")
  tab.click("Play")
  wait(500ms)
  develop(tab, frames: 1)
  expect shows_high_chorus(tab, first_reach) and choruses(tab) == 2
  expect colors_around(tab, vec2(110, 12), 0.8).all(color => max(color.r, color.b) < dark)
}

// The red and the blue in the ribbon round the first reach, leaving out the chorus itself.
fn red_and_blue(tab: BrowserTab) -> (Int, Int) {
  colors = List.filled_by(200, k => {
    color_at(tab, first_reach + direction(F32(k) * 2.4) * (4 + F32(k) / 25))
  })

  (colors.sum(color => color.r), colors.sum(color => color.b))
}

test "the ribbon looks blue by a Low chorus, and orange and red by a High one" {
  set_time_limit(20m)
  song = each("Low", "High")
  tab = open_world()
  tab.press("c")
  tab.click(song)
  wait(10s)
  tap(tab, first_reach)
  wait(6s)
  develop(tab)
  (red, blue) = red_and_blue(tab)
  expect if song == "Low" { blue > red * 3 / 2 } else { red > blue * 5 / 4 }
}

test "About tells of the crickets, and opens at its top though it's taller than the window" {
  set_time_limit(12m)
  tab = open_world(is_paused: true)
  tab.click("About")
  wait(500ms)
  expect tab.has_text(css("dialog"), "A chorus of crickets") and tab.is_visible("Set down crickets")
  expect 0 < tab.bounding_box(css("dialog h2")).y < 100
}
