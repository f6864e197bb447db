// What the page does as the viewer sends a bat somewhere.
import shading { Vec2, vec2 }
import test_tabs { BrowserTab, becomes_true, css, wait }
import ./life/land
import ./looking { develop, light_near, near_stream, open_world, tap, zoom_out }
import ./twins { Twins }
import ./world { Input, World }

with test_tabs

fn says_sent(tab: BrowserTab) -> Bool {
  wait(300ms)
  tab.has_text(css(".bat-card p"), "Sent. ")
}

fn bat_number(tab: BrowserTab) -> Text { tab.texts(css(".bat-card h2"))[0].cut(',').0 }

// Zooms out first, since the view closes in on a bat that's joined.
fn tap_place(tab: BrowserTab, at: Vec2) {
  zoom_out(tab)
  tap(tab, at)
}

test "a tap in play sends the viewer's bat, which shows on its way, and the card says so till it's there" {
  set_time_limit(12m)
  tab = open_world()
  var both = Twins(tab)
  both.pause()
  both.tap(:listen, near_stream)
  expect not says_sent(tab)

  sky = vec2(117, 32)
  both.play()
  both.tap(:listen, sky)
  wait(2s)
  both.pause()
  index = both.twin.sight.companion else panic("the first tap was on the stream")
  zoom_out(tab)
  develop(tab, frames: 1)
  at = both.twin.colony.bats[index].flight.at
  expect (at - sky).length() < 25 and light_near(tab, at) > 240

  // A pause doesn't use up its 10 seconds.
  wait(11s)
  expect says_sent(tab)
  tab.click("Play")
  expect becomes_true(3s, () => not says_sent(tab)) and bat_number(tab) == "Bat {index + 1}"
}

test "the crosshair's tap sends too, but not a tap in rock, T, or a tap in a pause" {
  set_time_limit(12m)
  tab = open_world()
  tab.press("l")
  tap(tab, vec2(104, 79))
  expect not says_sent(tab)
  first = bat_number(tab)

  tap_place(tab, vec2(40, 110))
  expect tab.count(css(".ripple")) == 1 and not says_sent(tab) and bat_number(tab) == first
  tab.press("t")
  expect not says_sent(tab) and bat_number(tab) != first

  tab.press("p")
  tap_place(tab, vec2(100, 5))
  wait(300ms)
  expect not tab.is_visible("Rejoin the colony")

  for key in ["t", "p"] { tab.press(key) }
  expect not says_sent(tab)
  second = bat_number(tab)
  tab.focus(css("canvas"))
  for _ in 0..15 { tab.press("up") }
  tab.press("enter")
  expect says_sent(tab) and bat_number(tab) == second
}

test "the hint says how to send a bat only while the viewer is with one, and About tells of it" {
  set_time_limit(12m)
  tab = open_world(is_paused: true)
  joining: List<Text> = ["Tap a bat to fly with it, and see by its echoes alone."]
  tab.press("l")
  expect tab.texts(css(".hint")) == joining
  tab.press("t")
  wait(300ms)
  expect tab.texts(css(".hint"))
    == ["In play, tap a place to send your bat there. To pick another, pause and tap it."]
  tab.press("b")
  expect tab.has_text(css(".hint"), "hang a branch")
  for key in ["l", "escape"] { tab.press(key) }
  wait(300ms)
  expect tab.texts(css(".hint")) == joining

  tab.click("About")
  expect tab.has_text(css("dialog"), "tap a place to send it there")
}
