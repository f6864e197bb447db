// What the page says as day comes.
import test_tabs { BrowserTab, css, wait }
import ./looking { figure, open_world, tap }

with test_tabs

const asleep = "Night 1, day. They sleep, so it's dark."
const still_out = "Night 1, day. Some are still out."

fn caption(tab: BrowserTab) -> Text { tab.texts(css(`hgroup [role="status"]`))[0] }

// Plays through the first day, and returns each caption that it had, with how many were roosting.
fn first_day(tab: BrowserTab) -> List<(Text, Int?)> {
  var seen = List<(Text, Int?)>()
  while not caption(tab).contains("dawn") or figure(tab, "Afield") != 0 { wait(2s) }
  while not caption(tab).starts_with("Night 2") {
    if caption(tab).contains("day") { seen.push((caption(tab), figure(tab, "Roosting"))) }
    wait(100ms)
  }

  expect seen.size >= 25
  seen
}

test "with branches across the mouth, the day's caption says that some are still out" {
  set_time_limit(48m)
  tab = open_world()

  // The first branch has to tilt and swing downstream, or the second tap would take it down.
  for x in [79.0, 72.0] {
    tap(tab, x, 80)
    wait(1s)
  }

  expect first_day(tab).filter(((words, roosting)) => words != still_out or roosting == 3000) == []
}

test "with no input, the day's caption says from the start that they sleep" {
  set_time_limit(30m)
  expect first_day(open_world()).all(((words, roosting)) => words == asleep and roosting == 3000)
}
