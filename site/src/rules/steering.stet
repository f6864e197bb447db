// How a bat flies. This module knows nothing of the world but the bat's own Picture of it.
import shading { Vec2, smoothstep }
import ./calls { Tick, tick_seconds }
import ./hearing { Echo, Source }
import ./picture { Picture }

// In the world's units a second.
const top_speed: F32 = 19

// How far the heading can swing in one tick, in radians.
const agility: F32 = 0.13

pub const slowest = 35
pub const fastest = 100

// A percentage of the top speed.
pub type Pace = Int where slowest <= it <= fastest

// A bat cruises while its picture is fresh, and tries one of the others when it's stale.
pub type Tactic = cruise | shift_pitch | spread_out | follow

// `way` is where the bat decided to go when it last recognized a rock by its echo.
pub data Intent { way: Vec2, tactic: Tactic = :cruise, is_hungry: Bool = false }

pub data Flight { at: Vec2, heading: Vec2, pace: Pace = slowest }

pub fn Flight.velocity(self) -> Vec2 { @heading * (top_speed * F32(@pace) / F32(fastest)) }

// Flies for one tick.
pub fn Flight.fly(edit self, picture: Picture, intent: Intent, now: Tick) {
  // With no recent echo, a bat holds its heading whatever it intends, and slows to a flutter.
  claim if picture.is_blank(now) {
    identical(@heading, old @heading) and (@pace < old @pace or @pace == slowest)
  } else {
    @pace > old @pace or @pace == fastest
  }

  if picture.is_blank(now) {
    @pace = max(@pace - 3, slowest)
  } else {
    @pace = min(@pace + 2, fastest)
    @turn_toward(@course(picture, intent, now))
  }

  @at += @velocity() * tick_seconds
}

// The flight a tick later, for claims to name.
pub fn Flight.flown(self, picture: Picture, intent: Intent, now: Tick) -> Flight {
  var flight = copy self
  flight.fly(picture, intent, now)
  flight
}

// Two bats with the same recent echoes fly alike, whatever they heard before and whenever it is.
// Their intents may differ too, in any part that has no recent echo to go on.
pub proof fn only_recent_echoes_steer(
  flight: Flight,
  one: Picture,
  other: Picture,
  intent: Intent,
  other_intent: Intent,
  now: Tick,
  other_now: Tick,
) {
  require every source: Source {
    identical(one.recall(source, now), other.recall(source, other_now))
  }

  require one.recall(:rock, now) is none or identical(intent.way, other_intent.way)
  require one.recall(:wing, now) is none or intent.tactic == other_intent.tactic
  require one.recall(:moth, now) is none or intent.is_hungry == other_intent.is_hungry

  claim identical(flight.flown(one, intent, now), flight.flown(other, other_intent, other_now))
}

fn Flight.turn_toward(edit self, course: Vec2) {
  sideways = @heading.cross(course.normalize_or_zero())
  is_behind = @heading.dot(course) < 0
  turn = if is_behind { side_of(sideways) } else { sideways }
  @heading = (@heading + @heading.perpendicular() * (turn * agility)).normalize() else @heading
}

fn side_of(amount: F32) -> F32 {
  if amount < 0 { -1 } else { 1 }
}

// Each recent echo pulls or pushes, and the bat makes for the sum.
fn Flight.course(self, picture: Picture, intent: Intent, now: Tick) -> Vec2 {
  var course = @heading * 0.6
  if picture.recall(:rock, now) is some(rock) { course += intent.way + @around(rock, 3.5) }
  if picture.recall(:branch, now) is some(branch) { course += @around(branch, 9) }
  if picture.recall(:wing, now) is some(wing) { course += @among(wing, intent.tactic) }
  if intent.is_hungry and picture.recall(:moth, now) is some(moth) {
    course += (moth.at - @at).normalize_or_zero() * 3.5
  }

  course
}

// Veers along a surface once it's nearer than `berth`. An echo tells of only one spot, so it counts
// for nothing if the bat is going to pass well to the side of that.
fn Flight.around(self, surface: Echo, berth: F32) -> Vec2 {
  offset = @at - surface.at
  nearness = smoothstep(berth, 0, offset.dot(surface.facing))
    * smoothstep(8, 3, offset.cross(surface.facing).abs())
  closing = max(-@heading.dot(surface.facing), 0)
  along = surface.facing.perpendicular() * side_of(surface.facing.cross(@heading))
  (surface.facing * (0.5 + closing * 2) + along * (closing * 5)) * nearness
}

// Responds to the nearest bat ahead.
fn Flight.among(self, wing: Echo, tactic: Tactic) -> Vec2 {
  offset = wing.at - @at
  aside = @heading.perpendicular() * -side_of(@heading.cross(offset))
  is_oncoming = @heading.dot(wing.facing) < 0
  elbow_room = aside * (0.22 * smoothstep(2.2, 0.4, wing.distance))
  if is_oncoming { return elbow_room }

  match tactic {
    :spread_out => aside * 0.3
    // The leader has flown on since it was heard, so the follower aims ahead of the echo.
    :follow => (offset + wing.facing * 12).normalize_or_zero() * 1.2
    :cruise | :shift_pitch => wing.facing * 0.25 + elbow_room
  }
}
