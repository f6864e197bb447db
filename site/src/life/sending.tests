import shading { random, vec2 }
import ../rules/pitch { Song }
import ./colony { Colony }
import ./fixtures { is_in_reach, play_to }
import ./land

// A colony of one, played on until its bat is like this.
fn lone_bat(is_ready: fn(Bat) -> Bool) -> Colony {
  var colony = Colony(size: 1)
  while not is_ready(colony.bats[0]) { colony.step() }
  colony
}

fn outward_bat() -> Colony { lone_bat(bat => bat.flight.at.x > 90) }

fn homeward_bat(x: F32) -> Colony {
  lone_bat(bat => bat.errand == :returning and bat.flight.at.x < x)
}

// Sends a bat, and returns where it is on each tick until the sending ends.
fn fly_to(edit colony: Colony, place: Vec2, index: Int = 0) -> List<Vec2> {
  var path = List<Vec2>()
  colony.send(index, place)
  while colony.sending is not none {
    colony.step()
    path.push(colony.bats[index].flight.at)
    expect path.size <= 600
  }

  path
}

fn nearest(path: [Vec2], place: Vec2) -> F32 {
  path.map(at => (at - place).length()).min() else panic("a sending lasts a tick or more")
}

// Returns where a lone bat is on each tick until it lands or leaves the valley, which it has to do
// within 40 seconds.
fn fly_on(edit colony: Colony) -> List<Vec2> {
  var path = List<Vec2>()
  while colony.bats[0].is_flying() {
    colony.step()
    path.push(colony.bats[0].flight.at)
    expect path.size < 40 * ticks_per_second
  }

  path
}

fn is_in_fields(bat: Bat) -> Bool { bat.errand == :afield and bat.flight.at.x > land.size.x }

test "a bat on its way out goes where it's sent, and then on to the fields" {
  var colony = outward_bat()
  path = fly_to(edit colony, vec2(120, 40))
  expect path.size < 5 * ticks_per_second
  expect path.find_where(at => (at - vec2(120, 40)).length() <= 5) == path.size - 1
  _ = fly_on(edit colony)
  expect is_in_fields(colony.bats[0])
}

test "a second sending replaces the first" {
  var colony = outward_bat(), path = List<Vec2>()
  colony.send(0, vec2(120, 40))
  for _ in 0..30 {
    colony.step()
    path.push(colony.bats[0].flight.at)
  }

  second = fly_to(edit colony, vec2(140, 95))
  expect second.size < 5 * ticks_per_second and nearest(second, vec2(140, 95)) <= 5
  expect nearest(path + second, vec2(120, 40)) > 20
}

test "a bat on its way home goes where it's sent, and then home" {
  var colony = homeward_bat(165)
  expect nearest(fly_to(edit colony, vec2(150, 15)), vec2(150, 15)) <= 5
  _ = fly_on(edit colony)
  expect colony.bats[0].errand == :roosting
}

test "a bat that's sent beyond the chamber's roof gives up after 10 seconds, and leaves by the mouth" {
  var colony = lone_bat(bat => bat.is_flying())
  for _ in 0..ticks_per_second { colony.step() }
  path = fly_to(edit colony, vec2(20, 8))
  expect path.size == 600 and path.all(at => land.cave_distance(at) < 2.5)
  expect nearest(fly_on(edit colony), land.mouth) < 5 and is_in_fields(colony.bats[0])
}

test "nine in ten get there from the thick of the stream" {
  set_time_limit(5m)
  var colony = Colony()
  play_to(edit colony, 20)
  near = colony.bats.filter(is_in_reach)
  arrivals = List.filled_by(10, k => {
    var run = copy colony
    nearest(fly_to(edit run, vec2(90, 55), index: near[k * near.size / 10].index), vec2(90, 55))
  })

  expect near.size >= 10 and arrivals.count(distance => distance <= 5) >= 9
}

test "a sending ends when its bat lands" {
  var colony = homeward_bat(50)
  var ahead = copy colony
  for _ in 1..fly_on(edit ahead).size { colony.step() }
  expect fly_to(edit colony, vec2(120, 40)).size == 1 and colony.bats[0].errand == :roosting
}

test "a sending ends when its bat leaves the valley" {
  var colony = lone_bat(bat => bat.flight.at.x > 211)
  path = fly_to(edit colony, vec2(150, 40))
  expect path.size < 10 and is_in_fields(colony.bats[0])
}

test "a sent bat goes round a branch, and turns aside for moths" {
  var plain = outward_bat()
  straight = fly_to(edit plain, vec2(150, 40))
  halfway = straight[straight.size / 2]

  var dodging = outward_bat()
  dodging.air.thicket.hang(halfway)
  path = fly_to(edit dodging, vec2(150, 40))
  expect nearest(path, halfway) > 2.6 and nearest(path, vec2(150, 40)) <= 5

  // Moths dodge, so a lone bat may chase them for the whole 10 seconds and catch none.
  catches = List.filled_by(6, k => {
    var hunting = outward_bat()
    hunting.air.swarm.release(halfway + vec2(F32(k) * 2, 8), 20)
    _ = fly_to(edit hunting, vec2(150, 40))
    hunting.air.swarm.eaten
  })

  expect catches.count(eaten => eaten > 0) >= 3
}

test "a deaf bat can't tell which way the place is, and flies on as if it hadn't been sent" {
  var sent = outward_bat()
  for song in [Song.low, :high, :low, :high] { sent.air.crickets.set_down(song, vec2(103, 79)) }
  while not sent.bats[0].picture.is_blank(sent.now) { sent.step() }
  var unsent = copy sent
  sent.send(0, vec2(90, 40))
  for _ in 0..30 {
    sent.step()
    unsent.step()
  }

  expect sent.bats == unsent.bats and sent.sending is not none
}

// Its route doubles back on itself, and its last mark may be on the other side of the cave's wall.
test "wherever a bat is sent, at any stage of any route, it then finishes its journey" {
  set_time_limit(5m)
  night = each(0..3)

  // The places are drawn from the whole world, and then from among the trees and the spires.
  (corner, extent) = each((vec2(0, 0), land.size), (vec2(90, 92), vec2(118, 18)))
  var colony = Colony(size: 1), journeys = 0
  while colony.night.number <= night {
    colony.step()
    if colony.night.number < night or colony.now % 90 != 0 or not colony.bats[0].is_flying() {
      continue
    }

    for k in 0..24 {
      var run = copy colony

      // Three sendings in a row can take it out of the cave and over the hill, or back inside.
      for turn in 0..=k % 3 {
        seed = (colony.now + k * 3 + turn) * 2
        place = corner + vec2(random(seed), random(seed + 1)) * extent
        if run.air.land.clearance(place) > 0 and run.bats[0].is_flying() {
          _ = fly_to(edit run, place)
        }
      }

      if not run.bats[0].is_flying() { continue }
      _ = fly_on(edit run)
      journeys += 1
    }
  }

  expect journeys > 500
}

// With an empty store a bat can't call, so it can't steer until it has bumped into a beetle.
test "a bat that's sent until it's worn out finishes in 40 seconds, apart from any with an empty store" {
  set_time_limit(3m)
  var worn_out = 0
  for trip in 0..60 {
    var colony = if trip % 2 == 0 { outward_bat() } else { homeward_bat(165) }, seed = trip * 1000
    while colony.bats[0].is_flying() and colony.bats[0].store.level >= 60 {
      place = vec2(90, 40) + vec2(random(seed), random(seed + 1)) * vec2(100, 70)
      if colony.air.land.clearance(place) > 0 { _ = fly_to(edit colony, place) }
      seed += 2
    }

    if colony.bats[0].is_flying() { worn_out += 1 }
    var ticks = 0, ticks_fed = 0
    while colony.bats[0].is_flying() {
      colony.step()
      ticks += 1
      if colony.bats[0].store.level > 0 { ticks_fed += 1 }
      expect ticks_fed < 40 * ticks_per_second and ticks < 60 * ticks_per_second
    }
  }

  expect worn_out > 40
}

test "a bat that's led out of the cave and over the hill doesn't make for the chamber again" {
  var colony = lone_bat(bat => bat.is_flying())
  for place in [vec2(45, 73), vec2(88, 80), vec2(85, 30), vec2(30, 12)] {
    expect nearest(fly_to(edit colony, place), place) <= 5
  }

  expect fly_on(edit colony).all(at => land.cave_distance(at) > 2.5)
  expect is_in_fields(colony.bats[0])
}

test "a bat that's sent between the last two trees gets out, by itself or when it's sent" {
  var after_16_seconds = Colony(size: 1)
  play_to(edit after_16_seconds, 16)
  for (start, place) in [
    (lone_bat(bat => bat.flight.at.x > 160), vec2(165, 109)),
    (after_16_seconds, vec2(165, 105)),
    (lone_bat(bat => bat.flight.at.x > 143), vec2(160, 107)),
  ] {
    var colony = copy start
    _ = fly_to(edit colony, place)
    expect (colony.bats[0].flight.at - place).length() <= 5

    var helped = copy colony
    expect nearest(fly_to(edit helped, vec2(165, 75)), vec2(165, 75)) <= 5
    _ = fly_on(edit colony)
    expect is_in_fields(colony.bats[0])
  }
}

test "a bat that's sent to any place near the ground leaves the valley within 40 seconds" {
  set_time_limit(3m)
  passed = each(F32(125), 137, 149, 161)
  colony = lone_bat(bat => bat.flight.at.x > passed)
  places = List.filled_by(112, k => vec2(F32(96 + k / 2 * 2), F32(102 + k % 2 * 4)))
  open = places.filter(place => colony.air.land.clearance(place) > 0)
  expect open.size > 60
  for place in open {
    var run = copy colony
    _ = fly_to(edit run, place)
    _ = fly_on(edit run)
  }
}
