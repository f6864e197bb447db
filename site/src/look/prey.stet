// Draws the moths, and the puff of scales where one is caught.
import shading { Quad, Rgba, Vec2, abs, direction, exp, random, rgb, sin, smoothstep, vec2 }
import ../life/moths { Moth }
import ../life/shapes { taper }

const moth_color = rgb(1, 0.9, 0.3)
const halo_radius: F32 = 2.6

pub const puff_ticks = 45
const puff_radius: F32 = 4.5

// `glint` goes from 1 when the moth has just been heard to 0, when it can't be seen.
pub data LitMoth { moth: Moth, glint: F32 }

pub fn LitMoth.quad(self) -> Quad { Quad.square(@moth.at, halo_radius) }

// `grain` is the width of a pixel, in the world's units.
pub fn LitMoth.color_at(self, place: Vec2, grain: F32) -> Rgba {
  offset = (place - @moth.at).rotate(direction(-@moth.velocity.x * 0.12))
  spread = 0.75 + sin(F32(@moth.age) * 0.7 + @moth.whim * 40) * 0.25
  at = vec2(abs(offset.x) / spread, offset.y)
  forewing = taper(at, vec2(0.05, 0), 0.06, vec2(0.62, -0.26), 0.27)
  hindwing = taper(at, vec2(0.05, 0.1), 0.06, vec2(0.34, 0.38), 0.2)
  shape = smoothstep(grain, -grain, min(forewing, hindwing))
  halo = smoothstep(halo_radius, 0, offset.length()).powi(3) * 0.14
  (moth_color * (shape * 2.2 + halo)).with_alpha(@glint)
}

// Its age is in ticks.
pub data Puff { at: Vec2, age: F32 = 0 }

pub fn Puff.quad(self) -> Quad { Quad.square(@at, puff_radius) }

pub fn Puff.color_at(self, place: Vec2) -> Rgba {
  (offset, left) = (place - @at, 1 - @age / puff_ticks)
  var glow = smoothstep(puff_radius, 0, offset.length()).powi(6) * left.powi(5)
  for k in 0..14 {
    scale = direction(F32(k) * 2.4 + @at.x) * ((1 - left.powi(3)) * (1 + random(k) * 3))
    glow += exp(-(offset - scale).length_squared() * 45) * left
  }

  (moth_color * (glow * 3)).opaque()
}
