// Finds the echoes that a call gets from the land and from branches.
import math { tau }
import shading { Vec2, direction, random }
import ../rules/calls { Call }
import ../rules/hearing { Echo }
import ./acoustics { farthest_echo }
import ./branches { Branch }
import ./land { Land }

// A call is traced as rays in all directions, so that a climbing bat can still hear the ground.
const ray_count = 10

// The near side of a branch that's this close ahead echoes even if no ray happens to meet it.
const branch_range: F32 = 20

pub fn echoes(call: Call, ear: Vec2, heading: Vec2, ground: Land, hung: [Branch]) -> List<Echo> {
  var found = List<Echo>()

  // The rays are turned a little for each call, so that no spot is always missed.
  turn = random(call.tick + call.caller * 7919)
  for k in 0..ray_count {
    ray = direction((F32(k) + turn) / F32(ray_count) * tau)
    if first_echo(call, ear, ray, ground, hung) is some(echo) { found.push(echo) }
  }

  for branch in hung {
    ray = -branch.facing(ear)
    if ray.dot(heading) < 0 or not (0 < branch.clearance(ear) < branch_range) { continue }
    if first_echo(call, ear, ray, ground, hung) is some(echo) { found.push(echo) }
  }

  found
}

// Only the first thing that a ray meets echoes, so a branch hides the rock behind it.
fn first_echo(call: Call, ear: Vec2, ray: Vec2, ground: Land, hung: [Branch]) -> Echo? {
  var first = march(ear, ray, farthest_echo, at => ground.clearance(at)).map(distance => {
    at = ear + ray * distance
    acoustics.echo(call, :rock, at, ground.facing(at), distance)
  })

  for branch in hung {
    // A bat that's among the leaves hears out through them.
    if not branch.may_block(ear, ray) or branch.clearance(ear) < 0 { continue }
    range = first?.distance else farthest_echo
    distance = march(ear, ray, range, at => branch.clearance(at)) else continue
    at = ear + ray * distance
    first = acoustics.echo(call, :branch, at, branch.facing(at), distance)
  }

  first
}

// Whether a call's ray gets to a wing or a moth. Like any ray, it stops just short of a surface.
pub fn lets_echo_through(from: Vec2, to: Vec2, ground: Land) -> Bool {
  offset = to - from
  march(from, offset.normalize_or_zero(), offset.length(), at => ground.clearance(at)) is none
}

// Whether a line stays out of the rock and the trees. It may graze them, as a ray can't, or a
// chorus that sits close to a surface would be silent.
pub fn lets_song_through(from: Vec2, to: Vec2, ground: Land) -> Bool {
  (ray, length) = ((to - from).normalize_or_zero(), (to - from).length())
  var distance: F32 = 0
  while distance < length {
    gap = ground.clearance(from + ray * distance)
    if gap < 0 { return false }

    // Rough rock can be nearer than its clearance says, and a trunk is thin.
    distance += max(gap / 2, 0.2)
  }

  true
}

// How far a ray goes before it touches a surface. It's always safe to go on by the clearance.
fn march(from: Vec2, ray: Vec2, range: F32, clearance: fn(Vec2) -> F32) -> F32? {
  var distance: F32 = 0
  while distance < range and land.is_in_sight(from + ray * distance) {
    gap = clearance(from + ray * distance)
    if gap < 0.35 { return max(distance + gap, 0) }
    distance += max(gap, 1)
  }

  none
}
