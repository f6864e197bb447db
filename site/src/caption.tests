// What the page says as the night goes by.
import shading { vec2 }
import test_tabs { BrowserTab, css, wait }
import ./looking { figure, open_world, tap }

with test_tabs

const asleep = "Night 1, day. They sleep, so it's dark."
const still_out = "Night 1, day. Some are still out."

fn caption(tab: BrowserTab) -> Text { tab.texts(css(`hgroup [role="status"]`))[0] }

// A caption, and how many bats the page said were roosting at the time.
data Glance { words: Text, roosting: Int }

// Plays until the second dusk, and looks at the page often once every bat has set off for home.
fn first_night(tab: BrowserTab) -> List<Glance> {
  var seen = List<Glance>(), is_day_near = false
  loop {
    words = caption(tab)
    seen.push(Glance { words, roosting: figure(tab, "Roosting") })
    if words.starts_with("Night 2") { return seen }
    is_day_near = is_day_near or (words.contains("dawn") and figure(tab, "Afield") == 0)
    wait(if is_day_near { 100ms } else { 2s })
  }
}

fn by_day(seen: [Glance]) -> List<Glance> {
  day = seen.filter(glance => glance.words.contains("day"))
  expect day.size >= 25
  day
}

test "with branches across the mouth, the day's caption says that some are still out" {
  set_time_limit(48m)
  tab = open_world()

  // The first branch has to tilt and swing downstream, or the second tap would take it down.
  for x in [F32(79), 72] {
    tap(tab, vec2(x, 80))
    wait(1s)
  }

  day = by_day(first_night(tab))
  expect day.filter(glance => glance.words != still_out or glance.roosting == 3000) == []
}

test "with no input, the captions come in order, and the day's says from the start that they sleep" {
  set_time_limit(30m)
  seen = first_night(open_world())
  expect by_day(seen).all(glance => glance.words == asleep and glance.roosting == 3000)

  var captions = List<Text>()
  for glance in seen {
    if captions.last() != glance.words { captions.push(glance.words) }
  }

  expect captions == [
    "Night 1, dusk. The colony pours out.",
    "Night 1, midnight. The last leave for the fields.",
    "Night 1, dawn. The river runs home.",
    asleep,
    "Night 2, dusk. The colony pours out.",
  ]
}
