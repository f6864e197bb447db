// The leafy branches that the viewer hangs in the stream.
import math { pi }
import shading { Vec2, clamp, direction, random, sin, vec2 }
import ../rules/calls { Tick, tick_seconds }

pub const most_branches = 10
pub const half_length: F32 = 5.5

// How far the leaves reach from the wood.
const thickness: F32 = 2.6

// A branch swings about its `rest`. No two have the same `number`, which also sets their looks.
pub data Branch { number: Int, rest: Vec2, at: Vec2, velocity: Vec2, axis: Vec2 = vec2(1, 0) }

// The point of the wood that's nearest to a place.
fn Branch.nearest(self, at: Vec2) -> Vec2 {
  @at + @axis * clamp((at - @at).dot(@axis), -half_length, half_length)
}

pub fn Branch.clearance(self, at: Vec2) -> F32 { (at - @nearest(at)).length() - thickness }

pub fn Branch.facing(self, at: Vec2) -> Vec2 { (at - @nearest(at)).normalize_or_zero() }

// A quick test, which rules out most rays.
pub fn Branch.may_block(self, from: Vec2, ray: Vec2) -> Bool {
  (offset, reach) = (@at - from, half_length + thickness)
  offset.cross(ray).abs() < reach and offset.dot(ray) > -reach
}

fn Branch.swing(edit self, now: Tick) {
  breeze = vec2(sin(F32(now) * tick_seconds * 0.9 + F32(@number)) * 6, 0)
  @velocity += ((@rest - @at) * vec2(14, 40) - @velocity * vec2(2.5, 8) + breeze) * tick_seconds
  @at += @velocity * tick_seconds

  // Branches take turns to point left and right.
  tilt = 0.5 + random(@number) * 0.6
  @axis = direction((if @number % 2 == 0 { tilt } else { pi - tilt }) + @velocity.x * 0.02)
}

pub type Thicket { pub readonly branches: List<Branch> = [], hung: Int = 0 }
  claim @branches.size <= most_branches

pub fn Thicket.new() -> Thicket { Thicket {} }

// If there's no room for another, the oldest comes down.
pub fn Thicket.hang(edit self, at: Vec2) {
  if @branches.size == most_branches { _ = @branches.remove(0) }
  @branches.push(Branch { number: @hung, rest: at, at, velocity: vec2(7, 0) })
  @hung += 1
}

// The number of the branch that's at this place.
pub fn Thicket.number_at(self, at: Vec2) -> Int? {
  @branches.last_where(branch => branch.clearance(at) < 1)?.number
}

pub fn Thicket.take_down(edit self, number: Int) {
  @branches.retain(branch => branch.number != number)
}

pub fn Thicket.move(edit self, number: Int, to: Vec2) {
  for edit branch in @branches {
    if branch.number == number { branch.rest = to }
  }
}

pub fn Thicket.swing(edit self, now: Tick) {
  for edit branch in @branches { branch.swing(now) }
}

// Shakes any branch that a bat is crashing through, and returns whether there was one.
pub fn Thicket.brush(edit self, at: Vec2, heading: Vec2) -> Bool {
  struck = @branches.find_where(branch => branch.clearance(at) < 0) else return false
  @branches[struck].velocity += heading * 0.03
  true
}
