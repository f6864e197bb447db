// Draws the hanging branches.
import shading { Quad, Rgb, Rgba, Vec2, abs, direction, exp, random, rgb, sin, smoothstep, vec2 }
import ../life/branches { Branch, half_length }
import ../life/shapes { taper }
import ./colors

const leaf_count = 17
const cord_length: F32 = 26

pub fn quad(branch: Branch) -> Quad {
  Quad.stroke(branch.at - vec2(0, cord_length - 10), branch.at, 10)
}

// `grain` is the width of a pixel, in the world's units.
pub fn color_at(branch: Branch, place: Vec2, lit: Rgb, grain: F32) -> Rgba {
  offset = place - branch.at
  at = vec2(offset.dot(branch.axis), branch.axis.cross(offset))
  crooked = at + vec2(0, sin(at.x * 0.6) * 0.35)
  wood = taper(crooked, vec2(-half_length - 2.2, 0), 0.36, vec2(half_length, 0), 0.1)
  if wood < 0 {
    return (lit * rgb(0.8, 0.7, 0.2) * (0.2 + exp(wood * 8) * 0.5)).opaque()
  }

  cord = smoothstep(0.05 + grain, 0, abs(offset.x)) * smoothstep(-cord_length, 0, offset.y)
  var color = (lit * 0.8).with_alpha(if offset.y < 0 { cord } else { 0 })
  if branch.clearance(place) > 2 { return color }
  for k in 0..leaf_count {
    luck = random(branch.number *% leaf_count +% k)
    on_leaf = leaf_place(crooked, k, luck)
    edge = abs(on_leaf.y) - on_leaf.x * (1 - on_leaf.x) * 0.7
    veins = exp(-abs(on_leaf.y) * 45) * 0.25 + exp(-abs(edge) * 35) * 0.4
    green = colors.on_leaves(lit) * (0.04 + luck * 0.16 + veins)
    color = color.mix(green.opaque(), smoothstep(grain * 0.25, -grain * 0.25, edge))
  }

  color
}

// A place as a leaf has it, where x runs from 0 at its stalk to 1 at its tip. Leaves grow on
// alternate sides, and lean further forward toward the end of the branch.
fn leaf_place(at: Vec2, leaf: Int, luck: F32) -> Vec2 {
  along = F32(leaf) / F32(leaf_count - 1)
  side: F32 = if leaf % 2 == 0 { 1 } else { -1 }
  angle = side * (0.8 + luck * 0.6) * (1 - along.powi(4))
  stalk = vec2((along * 2 - 1.1) * half_length, 0)
  (at - stalk).rotate(direction(angle)) / (2.9 + luck * 0.9)
}
