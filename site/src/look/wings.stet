// Draws the bats.
import math
import shading { Quad, Rgb, Rgba, Vec2, abs, black, exp, sin, smoothstep, vec2 }
import ../life/bat { Bat }
import ../life/shapes { taper }
import ../rules/calls { Tick }
import ../rules/picture { Picture }
import ./colors
import ./sight { Sight }

// From the middle of the body to a wingtip.
const half_span: F32 = 1.2

// `beat` is the angle that the wings have reached in their stroke, and `glow` is the part of the
// color that's the bat's own.
pub data LitBat { at: Vec2, velocity: Vec2, beat: F32, glow: Rgb, color: Rgb }

// A bat glows in its own pitch while it hears, and glints in another's when it's heard. One that
// does neither can't be seen, unless it's the viewer's companion, which is marked in white.
pub fn LitBat.new(bat: Bat, sight: Sight, now: Tick) -> LitBat {
  spec is_hearing = sight.hears_with(bat.index) and not bat.picture.is_blank(now)
  spec is_heard = sight.wings[bat.index].light(now) != black
  claim (result.glow == black) == not is_hearing
  claim if not is_hearing and not is_heard and sight.companion != bat.index {
    result.color == black
  }

  glow = if sight.hears_with(bat.index) {
    colors.of_band(bat.band) * clarity(bat.picture, now)
  } else {
    black
  }

  glint = sight.wings[bat.index].light(now) * 0.16
  mark = shading.gray(if sight.companion == bat.index { 0.7 } else { 0 })
  beat_ticks = 17 + bat.index % 5
  beat = F32((now + bat.index * 7) % beat_ticks) / F32(beat_ticks) * math.tau
  LitBat {
    at: bat.flight.at,
    velocity: bat.flight.velocity(),
    beat,
    glow,
    color: glow + glint + mark,
  }
}

fn clarity(picture: Picture, now: Tick) -> F32 {
  if picture.is_blank(now) { return 0 }
  if picture.is_stale(now) { 0.45 } else { 1.1 }
}

pub fn LitBat.quad(self) -> Quad {
  forward = @velocity.normalize_or_zero() * half_span
  Quad { center: @at, across: forward * 0.6, down: forward.perpendicular() }
}

// `grain` is the width of a pixel, in the world's units.
pub fn LitBat.color_at(self, uv: Vec2, grain: F32) -> Rgba {
  // x runs toward the nose, and y out along either wing.
  at = vec2((uv.x * 2 - 1) * 0.6, abs(uv.y * 2 - 1))
  trunk = taper(at, vec2(-0.2, 0), 0.07, vec2(0.17, 0), 0.1)
  body = min(trunk, taper(at, vec2(0.2, 0.05), 0.04, vec2(0.36, 0.09), 0.005))
  wing = wing_distance(at, @beat)
  blur = grain / half_span * 0.7
  glow = 0.9 + exp(-abs(wing) * 30) * 1.2 + smoothstep(blur, -blur, body) * 2.5
  (@color * glow).with_alpha(
    smoothstep(blur, -blur, min(body, wing)) * smoothstep(0, 0.05, colors.brightness(@color))
  )
}

// A wing's front edge bends at the wrist, and its back edge is scalloped between the fingers.
fn wing_distance(at: Vec2, beat: F32) -> F32 {
  reach = 0.76 + sin(beat) * 0.22
  out = at.y / reach
  x = at.x - shading.cos(beat) * 0.16 * out * out
  front = min(0.03 + out * 0.55, 0.66 - out * 0.74)
  back = -0.24 + min(out * 0.4, 0.16) + abs(sin(out * 9.4)) * 0.1
  max(max(x - front, back - x) * 0.75, at.y - reach)
}

pub fn sleeper_quad(perch: Vec2) -> Quad { Quad.rectangle(perch, vec2(0.8, 1.5), 0) }

// A roosting bat hangs head down, wrapped in its wings. `offset` is from its middle.
pub fn sleeper_color(offset: Vec2, lit: Rgb, grain: F32) -> Rgba {
  at = vec2(abs(offset.x), offset.y)
  cloak = taper(at, vec2(0, -0.6), 0.03, vec2(0, 0.12), 0.27)
  distance = min(cloak, taper(at, vec2(0.09, 0.35), 0.09, vec2(0.17, 0.62), 0.01))
  (lit * (0.03 + exp(-abs(distance) * 16) * 0.45)).with_alpha(smoothstep(grain, -grain, distance))
}
