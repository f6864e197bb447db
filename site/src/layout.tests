// Where the words, the controls and the card are, in each of the layouts that style.css lists.
// test/large_text.mjs tries them with larger text.
import shading { vec2 }
import test_tabs { BrowserTab, css, wait }
import ./life/fixtures { first_reach }
import ./life/land
import ./looking { above_hill, above_stream, head_of_stream, mid_stream, open_world, tap }
import ./twins { Twins }
import ./viewer/tools { Tool }

with test_tabs

// The four that README.md names.
const windows: List<(Int, Int)> = [(1248, 780), (832, 520), (390, 780), (780, 390)]

// Windows from a small phone's up, either way round.
fn touch_windows() -> List<(Int, Int)> {
  var sizes = List<(Int, Int)>()
  for long in 480..=1000 by 40 {
    for short in 280..=520 by 20 { sizes += [(long, short), (short, long)] }
  }

  sizes
}

// Whether all the words and controls are on the screen and off each other. The card also has to
// hold its words, and be off the whole of the tools' bar.
fn everything_fits(tab: BrowserTab, width: Int, height: Int, has_card: Bool = false) -> Bool {
  if has_card {
    card = css(".bat-card")
    if tab.overflows_horizontally(card) { return false }
    if tab.bounding_box(card).overlaps(tab.bounding_box(css(".tools"))) { return false }
  }

  parts = "hgroup, .figures dl, .spectrum, .hint, .bat-card, .tools button, .rush"
  boxes = tab.bounding_boxes(css(parts)).filter(box => box.width > 0)
  every k, box in boxes {
    0 <= box.x <= F64(width) - box.width
      and 0 <= box.y <= F64(height) - box.height
      and boxes[..k].all(other => not box.overlaps(other))
  }
}

// Those of the windows in which something doesn't fit.
fn cramped(tab: BrowserTab, sizes: [(Int, Int)], has_card: Bool = false) -> List<(Int, Int)> {
  sizes.filter(((width, height)) => {
    tab.resize(width, height)
    not everything_fits(tab, width, height, has_card: has_card)
  })
}

// A touch screen has the largest buttons, and moths make more figures.
test "in any window from a small phone's up, the card is on the screen and off the other controls" {
  set_time_limit(12m)
  tab = open_world(is_paused: true, has_touch: true)
  for key in ["m", "t", "l", "t"] { tab.press(key) }
  wait(1s)
  expect cramped(tab, touch_windows(), has_card: true) == []
}

// Moths and a chorus make the most figures, and Crickets has the most controls.
test "with every figure and the crickets' switch, everything fits, with a bat's card or without" {
  set_time_limit(48m)
  has_touch = each(false, true)
  tab = open_world(has_touch: has_touch)
  for key in ["m", "t", "c", "t"] { tab.press(key) }
  wait(1s)
  tab.press("p")
  sizes = if has_touch { windows + touch_windows() } else { windows }
  for has_card in [false, true] {
    // A sent bat's card has the most words.
    if has_card {
      for key in ["l", "t", "p"] { tab.press(key) }
      tab.resize(832, 520)
      wait(100ms)
      tap(tab, vec2(110, 45))
      for key in ["p", "c"] { tab.press(key) }
    }

    wait(300ms)
    expect tab.count(css(".figures dd")) == 8 and tab.is_visible("High")
    expect cramped(tab, sizes, has_card: has_card) == []
  }

  expect tab.is_visible("Rejoin the colony") and tab.has_text(css(".bat-card p"), "Sent. ")
}

test "at 780 by 390, the figures are in one row over the ground, off the cave and the river" {
  set_time_limit(20m)
  tab = open_world(has_touch: each(false, true))
  var both = Twins(tab)
  both.resize(780, 390)
  wait(9800ms)
  both.pause()
  pixels =
    both.twin.colony.bats.map(bat => both.twin.camera.to_window(bat.flight.at) * vec2(780, 390))
  cave_floor = both.twin.camera.to_window(land.chamber + vec2(0, 25)).y * 390
  for count in [5, 8] {
    if count == 8 {
      for key in ["m", "t", "c", "t"] { tab.press(key) }
      wait(300ms)
    }

    strip = tab.bounding_box(css(".figures"))
    expect tab.count(css(".figures dd")) == count
      and strip.height < 50
      and strip.y > F64(cave_floor)
    expect pixels.count(pixel => F64(pixel.y) > strip.y) <= 3
    words = tab.bounding_boxes(css(".figures dt, .figures dd, .spectrum li"))
    for k, box in words {
      expect strip.x < box.x and box.x + box.width < strip.x + strip.width
      expect words[..k].all(other => not box.overlaps(other))
    }
  }
}

test "in a wide window, the four tool buttons stay still whichever is chosen" {
  set_time_limit(12m)
  tab = open_world(is_paused: true, has_touch: each(false, true))
  buttons = css(`[aria-label="What a tap does"] button`)
  for width in [1000, 1248] {
    tab.resize(width, 780)
    before = tab.bounding_boxes(buttons)
    for tool in ["Moths", "Be a bat", "Crickets", "Branch"] {
      tab.click(tool)
      bar = tab.bounding_box(css(".tools"))
      expect before.size == 4 and tab.bounding_boxes(buttons) == before
      expect bar.x + bar.width < F64(width) and not tab.overflows_horizontally(css(".tools"))
    }
  }
}

// Resizes the window, and returns how many pixels are then between the card and the viewer's bat.
fn room_round_bat(edit both: Twins, width: Int, height: Int) -> F32 {
  both.resize(width, height)
  wait(300ms)
  both.twin.camera.glide(10)
  (tab, twin) = (both.tab, both.twin)
  (shown, card) = (twin.camera.view(), tab.bounding_box(css(".bat-card")))
  at = twin.colony.bats[twin.sight.companion else panic("a bat was joined")].flight.at
  pixel = (at - shown.top_left) / shown.size * vec2(F32(width), F32(height))
  top_left = vec2(F32(card.x), F32(card.y))
  (pixel - pixel.max(top_left).min(top_left + vec2(F32(card.width), F32(card.height)))).length()
}

test "the card keeps clear of a bat over the middle of the valley" {
  set_time_limit(12m)
  tab = open_world()
  var both = Twins(tab)
  both.pause()
  both.tap(:listen, mid_stream)
  wait(2s)
  for (width, height) in windows { expect room_round_bat(edit both, width, height) > 100 }
}

fn expect_card_is_clear(edit both: Twins) {
  wait(2s)
  for (width, height) in windows {
    // The crickets' switch may give the tools another row.
    for tool in ["Crickets", "Be a bat"] {
      both.tab.click(tool)
      expect room_round_bat(edit both, width, height) > 100
      expect everything_fits(both.tab, width, height, has_card: true)
    }
  }

  both.resize(832, 520)
}

// The view stops at the world's edges, so near them a bat isn't in the middle of the window.
test "the card is clear of the bat and the controls, from the chamber to the world's far edge" {
  set_time_limit(48m)
  tab = open_world()
  var both = Twins(tab), farthest: F32 = 0
  both.pause()

  // Moths and a chorus add to the figures, which then take another row in a small window.
  both.tap(:moths, above_stream - vec2(0, 32))
  both.tap(:crickets, above_hill)

  // The last tap is well wide of the bat that it picks.
  back_of_chamber = vec2(13, 65)
  for at in [back_of_chamber, head_of_stream + vec2(0, 11)] {
    both.tap(:listen, at)
    expect_card_is_clear(edit both)
  }

  loop {
    both.play_for(1s)
    bat = both.twin.colony.bats[both.twin.sight.companion else break]
    farthest = max(farthest, bat.flight.at.x)
    expect_card_is_clear(edit both)
  }

  expect farthest > 190
}

// No route runs so low, or so near the top.
test "the card is clear of a bat that's sent down to the ground, or up into the sky" {
  set_time_limit(20m)
  (by_ground, high_sky) = (vec2(117, 106), vec2(143, 8))
  (place, is_down) = each((by_ground, true), (high_sky, false))
  tab = open_world()
  var both = Twins(tab)
  both.pause()
  for tool in [Tool.moths, :crickets] { both.tap(tool, above_hill) }
  both.tap(:listen, first_reach)
  both.play()
  both.tap(:listen, place)
  both.pause()
  index = both.twin.sight.companion else panic("the tap was on the stream")
  both.play_until(ahead => {
    y = ahead.colony.bats[index].flight.at.y
    if is_down { y > 98 } else { y < 18 }
  })

  // The view is now zoomed right out, which leaves the bat nearest to the window's edge.
  expect_card_is_clear(edit both)
  expect tab.has_text(css(".bat-card p"), "Sent. ") and tab.count(css(".figures dd")) == 8
}

test "on a small phone held sideways, the card's button rejoins the colony" {
  set_time_limit(12m)
  tab = open_world(is_paused: true, has_touch: true)
  tab.resize(667, 320)
  for key in ["l", "t"] { tab.press(key) }
  wait(1s)
  tab.tap("Rejoin the colony")
  wait(300ms)
  expect not tab.is_visible("Rejoin the colony")
}
