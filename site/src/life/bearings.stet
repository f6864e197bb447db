// Where a bat believes it is along its route. A bat knows every rock of its valley, so it can take
// its bearings from any rock's echo, and it takes them at no other time.
import math { tau }
import shading { Vec2, direction, vec2 }
import ../rules/calls { Tick, tick_seconds, ticks_per_second }
import ./flyway { Flyway, inner_lap, outer_lap }
import ./land

// A bat is cornered if it has stayed this near to one spot for this long.
const corner_radius: F32 = 14
const patience_ticks = 3 * ticks_per_second

// `home` is the perch of a bat that's returning, and `beeline` is a place that it makes straight
// for while its route is no help. The bat has been near `spot` ever `since`.
pub type Bearings {
  mark: Int,
  home: Vec2? = none,
  beeline: Vec2? = none,
  spot: Vec2 = Vec2.zero(),
  since: Tick = 0,
}

pub fn Bearings.new(mark: Int = 0, home: Vec2? = none) -> Bearings { Bearings { mark, home } }

pub fn Bearings.outward(route: Flyway, perch: Vec2, takes_extra_lap: Bool) -> Bearings {
  Bearings { mark: route.nearest_mark(perch, if takes_extra_lap { inner_lap } else { outer_lap }) }
}

pub fn Bearings.is_near_home(self, route: Flyway) -> Bool {
  @home is not none and route.marks_left(@mark) < outer_lap
}

// Returns the way to go from here. `whim` is a random number from 0 to 1.
pub fn Bearings.update(
  edit self,
  route: Flyway,
  at: Vec2,
  sent_to: Vec2?,
  now: Tick,
  whim: F32,
) -> Vec2 {
  claim if sent_to is some(place) { identical(result, (place - at).normalize_or_zero()) }

  // A sent bat may cross any reach of its route, so it keeps track of where it would take that up.
  if sent_to is some(place) {
    (@mark, @spot, @since) = (route.mark_to_rejoin(at), at, now)
    return (place - at).normalize_or_zero()
  }

  if @home is some(perch) { @track_homeward(route, at, perch) } else { @track_outbound(route, at) }
  if (at - @spot).length() > corner_radius { (@spot, @since) = (at, now) }
  @way(route, at, now, whim)
}

fn Bearings.track_outbound(edit self, route: Flyway, at: Vec2) {
  @move_mark(route, at)

  // A jammed bat can be swept out of the mouth while its mark is still in the chamber.
  if route.is_outside_with_mark_inside(at, @mark) { @mark = route.mark_to_rejoin(at) }

  // A bat can't turn toward a mark that's beyond the hill, and would skim on down its far side.
  @beeline = if land.is_over_hill(at) { land.over_brow } else { none }
}

fn Bearings.track_homeward(edit self, route: Flyway, at: Vec2, perch: Vec2) {
  if route.is_outside_with_mark_inside(at, @mark) {
    // It has missed the mouth, and comes round to try again.
    (@mark, @beeline) = (route.mark_at_mouth(), land.before_mouth)
  } else if @is_near_home(route) {
    @beeline = perch
  } else {
    @move_mark(route, at)
    @beeline = none
  }
}

fn Bearings.move_mark(edit self, route: Flyway, at: Vec2) {
  // A bat that has blundered into the cave would fly at the wall that's between it and its mark.
  if route.is_inside_with_mark_outside(at, @mark) { @mark = route.mark_at_mouth() }
  @mark = route.nearest_mark(at, @mark)
}

// The most pressing need comes first.
fn Bearings.way(self, route: Flyway, at: Vec2, now: Tick, whim: F32) -> Vec2 {
  // The way that a cornered bat wants is blocked, so it has to try others for a while.
  if now - @since > patience_ticks { return direction(whim * tau) }
  if land.way_out_from_under_tree(at) is some(way) { return way }
  if @beeline is some(place) { return (place - at).normalize_or_zero() }
  route.way(at, @mark, F32(now) * tick_seconds)
}
