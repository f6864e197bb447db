// Where a bat believes it is along its route. A bat knows every rock of its valley, so it can take
// its bearings from any rock's echo, and it takes them at no other time.
import math { tau }
import shading { Vec2, direction, vec2 }
import ../rules/calls { Tick, tick_seconds, ticks_per_second }
import ./flyway { Flyway, inner_lap, outer_lap }
import ./land

// A bat is cornered if it has stayed this near to one spot for this long.
const corner_radius: F32 = 14
const patience_ticks = 3 * ticks_per_second

// `home` is the perch of a bat that's returning. The bat has been near `spot` ever `since`.
pub type Bearings { mark: Int, home: Vec2? = none, spot: Vec2 = Vec2.zero(), since: Tick = 0 }

pub fn Bearings.new(mark: Int = 0, home: Vec2? = none) -> Bearings { Bearings { mark, home } }

pub fn Bearings.outward(route: Flyway, perch: Vec2, takes_extra_lap: Bool) -> Bearings {
  Bearings { mark: route.nearest_mark(perch, if takes_extra_lap { inner_lap } else { outer_lap }) }
}

pub fn Bearings.is_near_home(self, route: Flyway) -> Bool {
  @home is not none and route.marks_left(@mark) < outer_lap
}

// Returns the way to go from here. `whim` is a random number from 0 to 1.
pub fn Bearings.update(
  edit self,
  route: Flyway,
  at: Vec2,
  sent_to: Vec2?,
  now: Tick,
  whim: F32,
) -> Vec2 {
  claim if sent_to is some(place) { identical(result, (place - at).normalize_or_zero()) }

  // A sent bat may cross any reach of its route, so it keeps track of where it would take that up.
  if sent_to is some(place) {
    (@mark, @spot, @since) = (route.mark_to_rejoin(at), at, now)
    return (place - at).normalize_or_zero()
  }

  along_route = @follow(route, at, now)
  way = land.way_out_from_under_tree(at) else along_route
  if (at - @spot).length() > corner_radius { (@spot, @since) = (at, now) }

  // The way that a cornered bat wants is blocked, so it has to try others for a while.
  if now - @since > patience_ticks { direction(whim * tau) } else { way }
}

fn Bearings.follow(edit self, route: Flyway, at: Vec2, now: Tick) -> Vec2 {
  if @home is not none and route.has_missed_mouth(at, @mark) {
    @mark = route.first_mark_in_cave()
    return (land.mouth + vec2(8, 0) - at).normalize_or_zero()
  }

  if route.has_strayed_inside(at, @mark) { @mark = route.mark_at_mouth() }
  if @is_near_home(route) and @home is some(perch) { return (perch - at).normalize_or_zero() }
  @mark = route.nearest_mark(at, @mark)

  // A jammed bat can be swept out of the mouth while its mark is still in the chamber.
  if @home is none and route.has_missed_mouth(at, @mark) { @mark = route.mark_to_rejoin(at) }

  // A bat can't turn toward a mark that's beyond the hill, and would skim on down its far side.
  if @home is none and land.is_over_hill(at) { return (land.over_brow - at).normalize_or_zero() }
  route.way(at, @mark, F32(now) * tick_seconds)
}
