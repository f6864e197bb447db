import shading { vec2 }
import ../life/fixtures { sounding }
import ../rules/samples

test "a call whose echoes were all masked lights nothing" {
  var sight = Sight(1)
  sight.take_in([sounding([])], [], 8)
  expect sight == Sight { ..Sight(1), past: sight.past, ticks_since_cut: 1 }
  expect sight.past_glimmers().is_empty()
}

test "a received echo lights where it came from, in the caller's pitch, and briefly" {
  var sight = Sight(1)
  sight.take_in(
    [sounding([samples.received(:rock, vec2(9, 3)), samples.received(:wing, vec2(2, 0))])],
    [],
    8,
  )
  expect sight.glimmers.map(glimmer => (glimmer.at, glimmer.color))
    == [(vec2(9, 3), colors.of_band(4))]
  expect sight.wings[0].light(8) == colors.of_band(4)
  expect sight.rings.size == 1

  for now in 9..=38 { sight.take_in([], [], now) }
  expect sight.glimmers.is_empty() and sight.rings.is_empty()
  expect sight.wings[0].light(38) == black
}

test "with a companion, no other bat's echoes give light" {
  var sight = Sight(2)
  sight.listen_with(1)
  sight.take_in([sounding([samples.received(:rock, vec2(9, 3))])], [], 8)
  expect sight.glimmers.is_empty() and sight.past_glimmers().is_empty()
  sight.listen_with(0)
  sight.take_in([sounding([samples.received(:rock, vec2(9, 3))])], [], 9)
  expect sight.glimmers.map(glimmer => glimmer.age) == [1, 0]
}

type Member = Int where 0 <= it < 3

type Step =
  | hear(hearer: Member, source: Source, target: Member)
  | catch_moth(Member)
  | wait(u8)
  | listen_with(Member?)

// Lets the step's ticks pass.
fn Sight.live_through(edit self, step: Step, edit now: Tick) {
  at = vec2(F32(now), 3)
  var soundings = List<Sounding>(), catches = List<Catch>()
  match step {
    :hear(hearer, source, target) => {
      received = [samples.received(source, at, index: target)]
      soundings.push(sounding(received, caller: hearer, band: hearer, tick: now))
    }
    :catch_moth(hunter) => catches.push(Catch { hunter, at })
    :wait(ticks) => for _ in 0..ticks % 50 { @live_through_tick([], [], edit now) }
    :listen_with(_) => return
  }

  @live_through_tick(soundings, catches, edit now)
}

fn Sight.live_through_tick(edit self, soundings: [Sounding], catches: [Catch], edit now: Tick) {
  now += 1
  @take_in(soundings, catches, now)
}

test "a viewer sees just what one would who had never been with anyone else" (steps: List<Step>) {
  var sight = Sight(3), now: Tick = 0, companion: Int? = none
  for taken, step in steps {
    if step is :listen_with(choice) {
      companion = choice
      sight.listen_with(companion)
    }

    sight.live_through(step, edit now)
    var loyal = Sight(3), then: Tick = 0
    loyal.listen_with(companion)
    for earlier in steps[..=taken] { loyal.live_through(earlier, edit then) }
    expect sight.glimmers == loyal.glimmers
    expect sight.past_glimmers().filter(glimmer => glimmer.age < glimmer_ticks) == loyal.glimmers
    expect sight.rings == loyal.rings and sight.puffs == loyal.puffs
    expect sight.wings.map(glint => glint.light(now)) == loyal.wings.map(glint => glint.light(now))
    expect sight.moths.map(glint => glint.light(now)) == loyal.moths.map(glint => glint.light(now))
  }
}

test "a new companion comes with what it heard in the last 0.75 seconds, and nothing older" {
  var sight = Sight(1)
  sight.take_in([sounding([samples.received(:rock, vec2(9, 3))])], [], 1)
  for now in 2..=45 { sight.take_in([], [], now) }
  sight.listen_with(0)
  expect sight.past_glimmers().map(glimmer => glimmer.age) == [44]
  sight.take_in([], [], 46)
  expect sight.past_glimmers().is_empty()
}

test "a catch flashes for the colony and for its hunter, and for no other bat" {
  companion = each(none, some(0), some(1))
  var sight = Sight(2)
  sight.listen_with(companion)
  sight.take_in([], [Catch { hunter: 1, at: vec2(9, 3) }], 1)
  expect sight.puffs.is_empty() == (companion == 0)
}

// Bat 0 hears the choruses, and no echo.
fn hearing(crickets: Crickets) -> Sounding {
  Sounding { ..sounding([]), choruses: crickets.choruses }
}

fn Sight.lit_places(self, crickets: Crickets, now: Tick) -> List<Vec2> {
  @lit_choruses(crickets, now).map(lit => lit.chorus.at)
}

test "a chorus shows for 0.75 seconds to those who hear with its bat, and lights nothing else" {
  var sight = Sight(2), crickets = Crickets()
  crickets.set_down(:low, vec2(9, 3))
  expect sight.lit_places(crickets, 0) == []
  sight.take_in([hearing(crickets)], [], 1)
  expect sight == Sight { ..Sight(2), past: sight.past, ticks_since_cut: 1 }

  for now in 1..=60 {
    for companion in [some(1), some(0), none] {
      sight.listen_with(companion)
      lit = sight.lit_choruses(crickets, now)
      expect lit.size == (if now <= 45 and companion != 1 { 1 } else { 0 })
      expect lit.all(shown => shown.glint > (if now <= 25 { 0.99 } else { 0 }))
    }

    sight.take_in([], [], now + 1)
  }
}

test "a chorus shows where it was last heard, goes out when it's taken away, and lights no other" {
  var sight = Sight(1), crickets = Crickets()
  crickets.set_down(:low, vec2(9, 3))
  sight.take_in([hearing(crickets)], [], 1)
  crickets.move(0, vec2(50, 3))
  expect sight.lit_places(crickets, 1) == [vec2(9, 3)]
  sight.take_in([hearing(crickets)], [], 2)
  expect sight.lit_places(crickets, 2) == [vec2(50, 3)]

  crickets.take_away(0)
  expect sight.lit_places(crickets, 2) == []
  crickets.set_down(:low, vec2(50, 3))
  expect sight.lit_places(crickets, 2) == []
}
