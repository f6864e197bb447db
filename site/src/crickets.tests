// What the page does with the Crickets tool.
import shading { vec2 }
import test_tabs { BrowserTab, becomes_true, css, wait }
import ./looking { figure, open_world, pause_with, tap }
import ./rules/hearing { Source }
import ./world { World }

with test_tabs

fn choruses(tab: BrowserTab) -> Int? {
  wait(300ms)
  figure(tab, "Crickets")
}

fn chosen(tab: BrowserTab) -> List<Text> { tab.texts(css(`[aria-pressed="true"]`)) }

test "taps in a pause set down up to four choruses, and the figure counts them" {
  set_time_limit(12m)
  tab = open_world(is_paused: true)
  tab.click("Crickets")
  for (x, y) in [(30.0, 62.0), (40.0, 110.0), (153.0, 94.0)] { tap(tab, x, y) }
  expect choruses(tab) is none
  for x in [90.0, 110.0, 130.0, 150.0, 170.0] { tap(tab, x, 50) }
  expect choruses(tab) == 4

  tab.click("Branch")
  tap(tab, 130, 50)
  expect choruses(tab) == 4
  tab.press("c")
  tap(tab, 130, 50)
  expect choruses(tab) == 3
}

test "the switch is there only with Crickets, and it and the choruses outlast the loss of the GPU" {
  set_time_limit(12m)
  tab = open_world(is_paused: true)
  expect not tab.is_visible("Low") and not tab.is_visible("High")
  tab.press("c")
  expect chosen(tab) == ["Crickets", "Low"]
  tab.click("High")
  tab.press("t")
  tab.press("b")
  expect chosen(tab) == ["Branch"]

  tab.lose_gpu(missing_for: 3s)
  expect becomes_true(3s, () => tab.is_visible("This page needs WebGPU."))
  expect becomes_true(3s, () => tab.is_visible("Play"))
  tab.press("c")
  expect chosen(tab) == ["Crickets", "High"] and choruses(tab) == 1
}

// Each drag shows in that the next tap, where it ended, takes the chorus away.
test "a mouse, a finger and the crosshair can each set down a chorus, drag it and take it away" {
  set_time_limit(12m)
  tab = open_world(is_paused: true, has_touch: true)
  canvas = css("canvas")
  tab.press("c")
  tap(tab, 120, 50)
  expect choruses(tab) == 1
  tab.pointer_down()
  tab.point_at(canvas, 560, 200)
  tab.pointer_up()
  tap(tab, 140, 50)
  expect choruses(tab) is none

  tab.finger_down(canvas, 480, 200)
  tab.finger_up()
  expect choruses(tab) == 1
  tab.finger_down(canvas, 480, 200)
  tab.finger_move(canvas, 560, 200)
  tab.finger_up()
  tab.finger_down(canvas, 560, 200)
  tab.finger_up()
  expect choruses(tab) is none

  tab.focus(canvas)
  tab.press("enter")
  expect choruses(tab) == 1
  for key in ["shift+right", "shift+right", "enter"] { tab.press(key) }
  expect choruses(tab) is none
}

// The twin's songs have to be the page's, or `pause_with` can't find the page's figures in it.
test "Deaf counts the flying bats that have no recent echo, as two songs jam the stream" {
  set_time_limit(12m)
  tab = open_world()
  var twin = World()
  pause_with(tab, edit twin)
  tab.press("c")
  tap(tab, 104, 81.25)
  twin.obey(:tap(:crickets, vec2(0.5, 0.625)))
  tab.click("High")
  twin.obey(:set_song(:high))
  tap(tab, 117, 81.25)
  twin.obey(:tap(:crickets, vec2(0.5625, 0.625)))

  tab.click("Play")
  wait(2s)
  pause_with(tab, edit twin)
  deaf = twin.colony.bats.count(bat => {
    bat.is_flying()
      and Source.all.all(source => bat.picture.recall(source, twin.colony.now) is none)
  })

  expect deaf > 50 and figure(tab, "Deaf") == deaf
}
