// Draws calls as arcs that spread ahead of their callers, and echoes as streaks that run back.
import shading { Quad, Rgb, Rgba, Vec2, exp, smoothstep }
import ../life/shapes
import ./sight { Glimmer, glimmer_ticks }

pub const ring_ticks = 26
const reach: F32 = 9

// Its age is in ticks.
pub data Ring { center: Vec2, heading: Vec2, color: Rgb, age: F32 = 0 }

fn Ring.radius(self) -> F32 { 1 + reach * @age / ring_ticks }

// An arc is carried along with its bat, or the bat would overtake it.
fn Ring.origin(self) -> Vec2 { @center + @heading * (2.4 + @age * 0.22) }

pub fn Ring.quad(self) -> Quad {
  half = @radius() / 2 + 0.2
  Quad {
    center: @origin() + @heading * half,
    across: @heading * half,
    down: @heading.perpendicular() * (half * 2),
  }
}

// `grain` is the width of a pixel, in the world's units.
pub fn Ring.color_at(self, at: Vec2, grain: F32) -> Rgba {
  offset = at - @origin()
  behind_front = @radius() - offset.length()
  front = smoothstep(grain * 1.3, 0, behind_front.abs())
  wake = smoothstep(-grain, grain, behind_front) * exp(-behind_front.abs() * 1.6) * 0.14
  beam = smoothstep(0.25, 1, offset.normalize_or_zero().dot(@heading))
  @color.with_alpha((front + wake) * beam * beam * (1 - @age / ring_ticks).powi(2) * 0.8)
}

pub fn return_color(glimmer: Glimmer, ear: Vec2, at: Vec2, grain: F32) -> Rgba {
  life = glimmer.age / glimmer_ticks
  behind_front = life - shapes.progress(at, glimmer.at, ear)
  streak = smoothstep(-0.01, 0.01, behind_front) * smoothstep(0.45, 0, behind_front)
  line = smoothstep(grain * 1.4, 0, shapes.taper(at, glimmer.at, 0, ear, 0))
  glimmer.color.with_alpha(line * (streak * 0.5 + 0.03) * (1 - life * life))
}
