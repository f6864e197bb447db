// Shapes, each given as a point's distance from its edge. A distance is negative inside.
import shading { Vec2, mix, saturate }

// A stroke with round ends, whose radius changes along its length.
pub fn taper(at: Vec2, from: Vec2, from_radius: F32, to: Vec2, to_radius: F32) -> F32 {
  along = progress(at, from, to)
  (at - from.mix(to, along)).length() - mix(from_radius, to_radius, along)
}

// How far along a line its nearest point is, from 0 to 1.
pub fn progress(at: Vec2, from: Vec2, to: Vec2) -> F32 {
  span = to - from
  saturate((at - from).dot(span) / max(span.length_squared(), 0.0001))
}

// This is exact only for a circle, and otherwise errs on the near side.
pub fn oval(at: Vec2, center: Vec2, radii: Vec2) -> F32 {
  (((at - center) / radii).length() - 1) * min(radii.x, radii.y)
}

// Joins two shapes, and fills the crease between them over about `reach`.
pub fn blend(a: F32, b: F32, reach: F32) -> F32 {
  overlap = max(reach - (a - b).abs(), 0) / reach
  min(a, b) - overlap * overlap * reach / 4
}
