// The hill, its cave and the valley. The bats and the shaders use the same formulas, so the rock
// that's drawn is the rock that echoes. x runs to the right, and y runs down.
import shading { Vec2, noise, random, sin, vec2 }
import ./shapes { blend, oval, taper }

pub const width = 208
pub const height = 130
pub const size = vec2(width, height)

pub const chamber = vec2(30, 62)
pub const mouth = vec2(74, 80)

// A place in the open air that's in line with the throat.
pub const before_mouth = mouth + vec2(8, 0)

// A place in the sky that's in plain sight from all of the hilltop, on the valley's side.
pub const over_brow = vec2(70, 14)

pub fn rock_distance(at: Vec2) -> F32 {
  ground = 109 + sin(at.x * 0.06) * 2.5 - at.y
  hill = taper(at, vec2(12, 68), 46, vec2(32, 74), 44)
  scree = taper(at, vec2(62, 110), 22, vec2(96, 122), 16)
  spires = min(
    taper(at, vec2(131, 112), 6, vec2(129, 94), 2),
    taper(at, vec2(201, 112), 9, vec2(198, 72), 2.6),
  )
  solid = blend(blend(ground, spires, 6), blend(hill, scree, 5), 8)
  roughness = noise(at * vec2(0.11, 0.2)) * 2.6 + noise(at * vec2(0.35, 0.6)) - 1.8
  blend(max(solid, -cave_distance(at)) + roughness, dripstone_distance(at), 1.2)
}

// The hollow in the hill, which is a round chamber and a throat that narrows to the mouth.
pub fn cave_distance(at: Vec2) -> F32 {
  funnel = taper(at, vec2(40, 71), 12, vec2(66, 80), 4.2)
  lips = taper(at, vec2(66, 80), 4.2, vec2(80, 80), 5.5)
  blend(oval(at, chamber, vec2(25, 24)), min(funnel, lips), 5)
}

// The rock is rough, so the cave's air reaches up to this far beyond that smooth hollow.
const cave_margin: F32 = 2.5

// The cave takes in its lips, which stand out a little past the mouth.
pub fn is_in_cave(at: Vec2) -> Bool { cave_distance(at) < cave_margin }

// A place that's exactly on the margin is neither in the cave nor out of it.
pub fn is_out_of_cave(at: Vec2) -> Bool { cave_distance(at) > cave_margin }

// The cave without its lips.
pub fn is_behind_mouth(at: Vec2) -> Bool { at.x < mouth.x and is_in_cave(at) }

// The chamber and the wide end of the throat, which are too far in to fly straight out of.
pub fn is_deep_in_cave(at: Vec2) -> Bool { at.x < mouth.x - 16 and is_in_cave(at) }

// This leaves out the sky over the hill, as well as all that's behind the mouth.
pub fn is_past_mouth(at: Vec2) -> Bool { at.x > mouth.x }

pub fn is_over_hill(at: Vec2) -> Bool { at.x < 45 and is_out_of_cave(at) }

// Stalactites hang from the chamber's roof, and stalagmites stand clear of the throat.
fn dripstone_distance(at: Vec2) -> F32 {
  var nearest: F32 = 1000
  for k in 0..7 {
    x = F32(k) * 5.6 - 18 + random(k) * 3
    dome = (600 - x * x).sqrt() + 1
    length = 4.5 + random(k + 10) * 4.5
    (roof, floor) = (chamber + vec2(x, -dome), chamber + vec2(x, dome + 1))
    nearest = min(nearest, taper(at, roof, 1.6, roof + vec2(0, length), 0.1))
    if x < 8 {
      nearest = min(nearest, taper(at, floor, 1.8, floor - vec2(0, length * 0.7), 0.3))
    }
  }

  nearest
}

data Tree { root: Vec2, scale: F32 }

// At a scale of 1, a tree's two side crowns reach about this far from its trunk, and their tops are
// about this high. Tree.distance has their shapes.
const crown_reach: F32 = 10
const crown_height: F32 = 14

// A bat needs a lane about this wide to fly up past a crown, so the trees stand that far apart.
const lane_width: F32 = 6

const trees = [
  Tree { root: vec2(106, 110), scale: 0.8 },
  Tree { root: vec2(152, 111), scale: 1.05 },
  Tree { root: vec2(179, 108), scale: 0.85 },
]

pub fn tree_distance(at: Vec2) -> F32 {
  var nearest: F32 = 1000
  for tree in trees { nearest = min(nearest, tree.distance(at)) }
  nearest
}

// From under a tree's crowns or beside them, the way to the sky is up the lane at their edge.
pub fn way_out_from_under_tree(at: Vec2) -> Vec2? {
  tree = trees.min_by(tree => (tree.root.x - at.x).abs()) else panic("there are trees")
  (offset, half_lane) = (at - tree.root, lane_width / 2)
  to_lane = crown_reach * tree.scale + half_lane
  if offset.y < -crown_height * tree.scale or offset.x.abs() > to_lane + half_lane { return none }

  // It aims at the lane's middle, half a lane higher up. So its way is nearly level under the
  // crowns, and within 45 degrees of straight up once it's in the lane.
  middle = if offset.x < 0 { -to_lane } else { to_lane }
  vec2(middle - offset.x, -half_lane).normalize_or_zero()
}

// The gap between a tree's limbs is closed to anything that flies, or it would be a cage.
fn Tree.gap_distance(self, place: Vec2) -> F32 {
  taper((place - @root) / @scale, vec2(0.6, -7.5), 1.2, vec2(0, -13), 4.5) * @scale
}

// A forked trunk under three flat crowns.
fn Tree.distance(self, place: Vec2) -> F32 {
  at = (place - @root) / @scale
  fork = vec2(0.6, -6)
  trunk = taper(at, vec2(0, 2), 1.1, fork, 0.6)
  limbs = min(taper(at, fork, 0.5, vec2(-5, -11), 0.25), taper(at, fork, 0.5, vec2(5, -13), 0.25))
  sides = min(oval(at, vec2(-5.5, -11.5), vec2(4.6, 2.2)), oval(at, vec2(5, -13), vec2(4.8, 2.3)))
  crowns = min(sides, oval(at, vec2(-0.5, -15.5), vec2(5.5, 2.6)))
  min(min(trunk, limbs), crowns + noise(place * 0.9) * 1.2 - 0.6) * @scale
}

// The land's distances, worked out once at each whole unit, since every call asks for dozens.
pub type Land { distances: List<F32> }

const columns = width + 1
const rows = height + 1

pub fn Land.new() -> Land {
  distances = List.filled_by(columns * rows, k => {
    at = vec2(F32(k % columns), F32(k / columns))
    var nearest = min(rock_distance(at), tree_distance(at))
    for tree in trees { nearest = min(nearest, tree.gap_distance(at)) }
    nearest
  })

  Land { distances }
}

// How far it is to the nearest rock or tree. Past the world's edge, the land goes on as it is
// there.
pub fn Land.clearance(self, at: Vec2) -> F32 {
  (column, row) = (at.x.to_int_clamped(0, columns - 2), at.y.to_int_clamped(0, rows - 2))
  (across, down) = (shading.saturate(at.x - F32(column)), shading.saturate(at.y - F32(row)))
  corner = row * columns + column
  above = shading.mix(@distances[corner], @distances[corner + 1], across)
  below = shading.mix(@distances[corner + columns], @distances[corner + columns + 1], across)
  shading.mix(above, below, down)
}

// Whether the viewer can put something here, or send a bat here.
pub fn Land.is_open_air(self, at: Vec2) -> Bool { is_in_sight(at) and @clearance(at) > 0 }

// The direction that leads away from the nearest surface.
pub fn Land.facing(self, at: Vec2) -> Vec2 {
  (right, down) = (vec2(0.7, 0), vec2(0, 0.7))
  vec2(
    @clearance(at + right) - @clearance(at - right),
    @clearance(at + down) - @clearance(at - down),
  ).normalize_or_zero()
}

const body_radius: F32 = 0.4

pub fn Land.touches(self, at: Vec2) -> Bool { @clearance(at) < body_radius }

// Where a creature ends up when it tries to be at this place. It slides along whatever it hits.
pub fn Land.keep_out(self, at: Vec2) -> Vec2 {
  overlap = body_radius - @clearance(at)
  if overlap > 0 { at + @facing(at) * overlap } else { at }
}

pub fn is_in_sight(at: Vec2) -> Bool { -4 < at.x < size.x + 4 and -4 < at.y < size.y + 4 }
