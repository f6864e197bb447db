// The routes that the colony knows by heart. A route is no use to a bat until an echo from the rock
// tells it where it is.
import shading { Vec2, sin, smoothstep, vec2 }
import ./land

// Every route circles the chamber, and then runs down the throat.
const through_cave: List<Vec2> = [
  vec2(43, 56), vec2(30, 52), vec2(20, 61), vec2(29, 71), vec2(42, 63), vec2(32, 50),
  vec2(16, 56), vec2(17, 71), vec2(34, 76), vec2(52, 76), vec2(66, 80), vec2(80, 80),
]

const meander: List<Vec2> = [
  vec2(100, 79), vec2(126, 74), vec2(154, 77), vec2(176, 66), vec2(166, 50), vec2(138, 54),
  vec2(110, 54), vec2(98, 38), vec2(118, 26), vec2(152, 30), vec2(184, 34), vec2(216, 24),
]

const loop_the_loop: List<Vec2> = [
  vec2(98, 80), vec2(124, 79), vec2(148, 68), vec2(155, 45), vec2(136, 28), vec2(110, 32),
  vec2(104, 52), vec2(126, 64), vec2(154, 74), vec2(176, 62), vec2(190, 42), vec2(216, 32),
]

const waves: List<Vec2> = [
  vec2(95, 73), vec2(97, 54), vec2(98, 35), vec2(116, 28), vec2(127, 46), vec2(129, 68),
  vec2(146, 78), vec2(160, 62), vec2(160, 40), vec2(178, 30), vec2(195, 44), vec2(216, 44),
]

const marks_per_bend = 6

// How many marks from the chamber's end of a route each of its laps passes under the roost.
pub const inner_lap = marks_per_bend
pub const outer_lap = 5 * marks_per_bend

// How many marks either side of its last one a bat searches. It's few enough that a route can cross
// itself.
const search_marks = 6

// A route is a row of marks, a few units apart.
pub type Flyway { pub readonly marks: List<Vec2> }

pub fn Flyway.outward(night: Size) -> Flyway { Flyway { marks: smoothed(bends(night)) } }

// The colony comes home by a different route from the one that it left by.
pub fn Flyway.homeward(night: Size) -> Flyway {
  Flyway { marks: smoothed(bends(night + 2).reversed()) }
}

fn bends(night: Size) -> List<Vec2> {
  match night % 3 {
    0 => through_cave + meander
    1 => through_cave + loop_the_loop
    else => through_cave + waves
  }
}

// Marks along a Catmull-Rom curve through the bends.
fn smoothed(points: [Vec2]) -> List<Vec2> {
  last = points.size - 1
  List.filled_by(last * marks_per_bend + 1, mark => {
    (k, t) = (mark / marks_per_bend, F32(mark % marks_per_bend) / F32(marks_per_bend))
    (a, b) = (points[max(k - 1, 0)], points[k])
    (c, d) = (points[min(k + 1, last)], points[min(k + 2, last)])
    b + (c - a + (a * 2 - b * 5 + c * 4 - d + ((b - c) * 3 + d - a) * t) * t) * (t / 2)
  })
}

pub fn Flyway.marks_left(self, mark: Int) -> Int { @marks.size - 1 - mark }

// The usual way to pick a bat's mark, which is from those near its last one.
pub fn Flyway.nearest_mark(self, at: Vec2, last_mark: Int) -> Int {
  var best = last_mark
  for mark in max(last_mark - search_marks, 0)..min(last_mark + search_marks + 1, @marks.size) {
    if (@marks[mark] - at).length_squared() < (@marks[best] - at).length_squared() { best = mark }
  }

  best
}

// For a bat whose last mark is no guide, this picks from the whole route. It passes over any mark
// that's on the other side of the cave's wall.
pub fn Flyway.mark_to_rejoin(self, at: Vec2) -> Int {
  is_inside = land.is_in_cave(at)
  marks = List.filled_by(@marks.size, k => k).filter(k => is_cave_mark(@marks[k]) == is_inside)
  marks.min_by(k => (@marks[k] - at).length_squared())
    else panic("every route is partly in the cave, and partly outside")
}

// For a bat that has to go through the mouth next, wherever it is now. This is where the route
// comes into the mouth, from either side.
pub fn Flyway.mark_at_mouth(self) -> Int {
  @marks.find_where(mark => is_cave_mark(mark) and mark.x > land.mouth.x - 8)
    else panic("every route passes through the mouth")
}

pub fn Flyway.is_outside_with_mark_inside(self, at: Vec2, mark: Int) -> Bool {
  is_cave_mark(@marks[mark]) and land.is_out_of_cave(at)
}

// A bat that's only just inside can still make for a mark in the valley, so it doesn't count.
pub fn Flyway.is_inside_with_mark_outside(self, at: Vec2, mark: Int) -> Bool {
  not is_cave_mark(@marks[mark]) and land.is_deep_in_cave(at)
}

// Unlike a bat, a route is never over the hill, so a mark's x tells which side it's on. The cave's
// stretch of a route ends among the lips.
fn is_cave_mark(mark: Vec2) -> Bool { mark.x < land.mouth.x + 4 }

// The direction to fly from a place near a mark. In the open, a route holds bats only loosely, so
// the width of the stream is up to them.
pub fn Flyway.way(self, at: Vec2, mark: Int, seconds: F32) -> Vec2 {
  ahead = min(mark + 3, @marks.size - 1)
  onward = (@marks[ahead] - @marks[ahead - 3]).normalize_or_zero()
  here = @marks[mark]
  openness = smoothstep(land.mouth.x, land.mouth.x + 40, here.x)
  offset = here + sway(here, seconds) * openness - at
  pull = smoothstep(0, 9 + openness * 13, offset.length()) * 1.4
  (onward + offset.normalize_or_zero() * pull).normalize_or_zero()
}

// Like a river's bed, a route slowly shifts.
fn sway(at: Vec2, seconds: F32) -> Vec2 {
  vec2(sin(at.y * 0.06 + seconds * 0.17), sin(at.x * 0.07 - seconds * 0.26)) * 5
}
