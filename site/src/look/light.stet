// Gathers the glimmers into maps of the light that falls on the land.
import gpu
import graphics { Frame, Texture }
import shading { Camera2d, Quad, Rgb, Rgba, Vec2, black, direction, exp, smoothstep, transparent }
import ../life/land
import ./colors { brightness }
import ./sight { Glimmer, glimmer_ticks }

pub const whole_world = Camera2d { top_left: Vec2.zero(), size: land.size }

// `direct` is where echoes came from, and `spill` is the same light scattered over what's nearby.
pub type Light { direct: Texture, spill: Texture }

const afterglow_layer = 0

// `ticks` is how many have passed since the last frame.
pub fn Light.new(edit frame: Frame, glimmers: [Glimmer], ticks: F32) -> Light {
  kept = exp(-ticks / 5)
  direct = frame.render_to_persistent_texture(afterglow_layer, 624, 390, (edit pass, before) => {
    pass.camera = whole_world
    pass.fill(pixel => pixel.sample(before, pixel.uv).rgb() * kept)
    pass.draw_quads(
      gpu.Buffer.of(glimmers),
      :add,
      glimmer => Quad.square(glimmer.at, radius(glimmer)),
      (pixel, glimmer) => glimmer.color.with_alpha(
        strength(glimmer, pixel.position_2d()) * (1 - kept)
      ),
    )
  })

  spill = frame.render_to_texture(208, 130, transparent, (edit pass) => {
    pass.camera = whole_world
    pass.fill(pixel => scattered(direct, pixel.position_2d()))
  })

  Light { direct, spill }
}

// A call spreads as it goes, so a distant patch is wider and dimmer.
fn radius(glimmer: Glimmer) -> F32 { 2.6 + (glimmer.at - glimmer.from).length() * 0.06 }

// The call's wavefront sweeps across the patch, and leaves a glow behind it.
fn strength(glimmer: Glimmer, at: Vec2) -> F32 {
  (reach, life) = (radius(glimmer), glimmer.age / glimmer_ticks)
  depth = ((at - glimmer.from).length() - (glimmer.at - glimmer.from).length()) / reach
  front = exp(-((depth + 0.3 - life * 1.2) * 7).powi(2))
  smoothstep(reach, 0, (at - glimmer.at).length()) * (0.35 + front * 1.6) * (1 - life) * 3 / reach
}

const scatter_samples = 96

// Turning by this much each time spreads samples evenly over a disk.
pub const golden_angle: F32 = 2.39996

fn scattered(direct: Texture, at: Vec2) -> Rgb {
  var sum = black
  for k in 0..scatter_samples {
    offset = direction(F32(k) * golden_angle) * (F32(k) / scatter_samples * 20)
    sum += softened(direct.sample((at + offset) / land.size))
  }

  sum / scatter_samples
}

// The cave's mouth gets a hundred times the echoes of a far tree, and both have to be seen.
fn softened(light: Rgba) -> Rgb { light.rgb() / (1 + brightness(light.rgb())).pow(0.65) }

pub fn Light.at(self, at: Vec2) -> Rgb { softened(@direct.sample(at / land.size)) }

pub fn Light.around(self, at: Vec2) -> Rgb { @spill.sample(at / land.size).rgb() }
