// What Branch, Moths and Crickets do to the air. Be a bat has its own module. Places are in the
// world's units.
import shading { Vec2, random }
import ../life/air { Air }
import ../life/colony { Colony }
import ../life/crickets
import ../life/land
import ../rules/pitch { Song }

const moths_per_tap = 20

pub type Tool = branch | moths | listen | crickets

// What a drag would move, by its number.
pub type Held = branch(Int) | chorus(Int)

// For a viewer with no pointer, this picks where some bat is flying over the valley.
pub fn place_on_stream(colony: Colony, tool: Tool) -> Vec2? {
  places = colony.bats.filter_map(bat => {
    if tool == :crickets and not crickets.may_sit(bat.flight.at, colony.air.land) { return none }
    if bat.is_flying() and land.is_past_mouth(bat.flight.at) { bat.flight.at } else { none }
  })

  places.get((random(colony.now) * F32(places.size)).to_int_clamped())
}

pub fn tap_branch(edit air: Air, at: Vec2) {
  if air.thicket.number_at(at) is some(number) {
    air.thicket.take_down(number)
  } else if air.land.is_open_air(at) {
    air.thicket.hang(at)
  }
}

pub fn tap_moths(edit air: Air, at: Vec2) {
  if air.land.is_open_air(at) { air.swarm.release(at, moths_per_tap) }
}

pub fn tap_crickets(edit air: Air, song: Song, at: Vec2) {
  if air.crickets.number_at(at) is some(number) {
    air.crickets.take_away(number)
  } else if crickets.may_sit(at, air.land) {
    air.crickets.set_down(song, at)
  }
}

// Any tool can take hold of a branch, but only Crickets of a chorus.
pub fn thing_at(air: Air, tool: Tool, at: Vec2) -> Held? {
  if tool == :crickets and air.crickets.number_at(at) is some(number) { return Held.chorus(number) }
  Held.branch(try air.thicket.number_at(at))
}

pub fn drag(edit air: Air, held: Held, to: Vec2) {
  match held {
    :branch(number) => if air.land.is_open_air(to) { air.thicket.move(number, to) }
    :chorus(number) => if crickets.may_sit(to, air.land) { air.crickets.move(number, to) }
  }
}
