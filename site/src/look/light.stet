// Gathers the glimmers into maps of the light that falls on the land.
import gpu
import graphics { Frame, RenderPass, Texture }
import shading { Camera2d, Quad, Rgb, Vec2, black, direction, exp, rgb, smoothstep, transparent }
import ../life/land
import ./colors { brightness }
import ./sight { Glimmer, Sight, glimmer_ticks }

pub const whole_world = Camera2d { top_left: Vec2.zero(), size: land.size }

// `direct` is where echoes came from, and `spill` is the same light scattered over what's nearby.
pub type Light { direct: Texture, spill: Texture }

// Scattered light is bluer, as it is in air.
pub const scattering = rgb(0.42, 0.9, 1.6)

const afterglow_layer = 0

// How many pixels the maps of direct light have to each of the world's units.
const detail = 3

// `ticks` is how many have passed since the last frame.
pub fn Light.new(edit frame: Frame, sight: Sight, ticks: F32) -> Light {
  // One bat's echoes are few, so each is shown brighter and for longer.
  is_alone = sight.companion is not none
  fading_ticks: F32 = if is_alone { 22 } else { 5 }
  boost: F32 = if is_alone { 30 } else { 1 }
  (width, height) = (land.width * detail, land.height * detail)
  gathered = frame.render_to_persistent_texture(
    afterglow_layer,
    width,
    height,
    (edit pass, before) => {
      pass.camera = whole_world
      if sight.follows_on(ticks) {
        kept = exp(-ticks / fading_ticks)
        gain = (1 - kept) * boost
        pass.fill(pixel => pixel.sample(before, pixel.uv).rgb() * kept)
        add_glimmers(edit pass, sight.glimmers, (glimmer, at) => strength(glimmer, at) * gain)
      } else {
        pass.fill(_ => black)
        add_glimmers(
          edit pass,
          sight.past_glimmers(),
          (glimmer, at) => afterglow(glimmer, at, fading_ticks) * boost,
        )
      }
    },
  )

  direct = frame.render_to_texture(width, height, transparent, (edit pass) => {
    pass.fill(pixel => softened(pixel.sample(gathered, pixel.uv).rgb()))
  })

  near = blurred(edit frame, direct, 4)
  Light { direct, spill: blurred(edit frame, near, 22) }
}

fn add_glimmers(edit pass: RenderPass, glimmers: [Glimmer], amount: fn(Glimmer, Vec2) -> F32) {
  pass.draw_quads(
    gpu.Buffer.of(glimmers),
    :add,
    glimmer => Quad.square(glimmer.at, radius(glimmer)),
    (pixel, glimmer) => glimmer.color.with_alpha(amount(glimmer, pixel.position_2d())),
  )
}

// A call spreads as it goes, so a distant patch is wider and dimmer.
fn radius(glimmer: Glimmer) -> F32 { 2.6 + (glimmer.at - glimmer.from).length() * 0.06 }

// The call's wavefront sweeps across the patch, and leaves a glow behind it.
fn strength(glimmer: Glimmer, at: Vec2) -> F32 {
  (reach, life) = (radius(glimmer), glimmer.age / glimmer_ticks)
  depth = ((at - glimmer.from).length() - (glimmer.at - glimmer.from).length()) / reach
  front = exp(-((depth + 0.3 - life * 1.2) * 7).powi(2))
  smoothstep(reach, 0, (at - glimmer.at).length()) * (0.35 + front * 1.6) * (1 - life) * 3 / reach
}

// What a glimmer would have left by now, had a frame been drawn on each tick of its life.
fn afterglow(glimmer: Glimmer, at: Vec2, fading_ticks: F32) -> F32 {
  var sum: F32 = 0
  for tick in 0..glimmer_ticks {
    since = glimmer.age - F32(tick)
    if since >= 0 {
      sum += strength(Glimmer { ..glimmer, age: F32(tick) }, at) * exp(-since / fading_ticks)
    }
  }

  sum * (1 - exp(-1 / fading_ticks))
}

// The cave's mouth gets a hundred times the echoes of a far tree, and both have to be seen. Many
// pitches together would make gray, so this also brings out whichever is strongest.
fn softened(light: Rgb) -> Rgb {
  level = brightness(light)
  light * light / (level + 0.001) / (1 + level).pow(0.62) * 0.75
}

const blur_samples = 40

// Turning by this much each time spreads samples evenly round a point.
const golden_angle: F32 = 2.39996

// Blurs a texture that covers the whole world. The radius is in the world's units.
pub fn blurred(
  edit frame: Frame,
  sharp: Texture,
  radius: F32,
  pixels_per_unit: Int = 1,
) -> Texture {
  frame.render_to_texture(
    land.width * pixels_per_unit,
    land.height * pixels_per_unit,
    transparent,
    (edit pass) => {
      pass.fill(pixel => {
        var sum = black
        for k in 0..blur_samples {
          offset = direction(F32(k) * golden_angle) * (F32(k) / blur_samples * radius)
          sum += sharp.sample(pixel.uv + offset / land.size).rgb()
        }

        sum / blur_samples
      })
    },
  )
}

pub fn Light.at(self, at: Vec2) -> Rgb { @direct.sample(at / land.size).rgb() }

pub fn Light.around(self, at: Vec2) -> Rgb { @spill.sample(at / land.size).rgb() * scattering }
