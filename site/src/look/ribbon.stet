// The threads of light that bats leave behind them, which together make the ribbon.
import gpu
import graphics { Frame, Texture }
import shading { Quad, Rgb, Vec2, exp, smoothstep }
import ../life/land
import ../life/shapes { taper }
import ../rules/calls { tick_seconds }
import ./light { whole_world }
import ./sight { Sight }
import ./wings { LitBat }

const threads_layer = 1
const thread_radius: F32 = 0.16
const pixels_per_unit = 10

// A thread loses about two thirds of its light in this many ticks.
const fading_ticks: F32 = 20

pub type Ribbon { threads: Texture, haze: Texture }

// `ticks` is how many have passed since the last frame.
pub fn Ribbon.new(
  edit frame: Frame,
  sight: Sight,
  flyers: gpu.Buffer<LitBat>,
  ticks: F32,
) -> Ribbon {
  kept = if sight.follows_on(ticks) { exp(-ticks / fading_ticks) } else { 0 }
  seconds = ticks * tick_seconds
  (width, height) = (land.width * pixels_per_unit, land.height * pixels_per_unit)
  threads = frame.render_to_persistent_texture(
    threads_layer,
    width,
    height,
    (edit pass, before) => {
      pass.camera = whole_world
      pass.fill(pixel => pixel.sample(before, pixel.uv).rgb() * kept)
      pass.draw_quads(
        flyers,
        :max,
        bat => Quad.stroke(bat.at - bat.velocity * seconds, bat.at, thread_radius),
        (pixel, bat) => {
          distance = taper(pixel.position_2d(), bat.at - bat.velocity * seconds, 0, bat.at, 0)
          (bat.glow * smoothstep(thread_radius, 0, distance)).opaque()
        },
      )
    },
  )

  soft = light.blurred(edit frame, threads, 1.2, pixels_per_unit: 2)
  Ribbon { threads, haze: light.blurred(edit frame, soft, 6) }
}

pub fn Ribbon.color_at(self, at: Vec2) -> Rgb {
  uv = at / land.size
  haze = @haze.sample(uv).rgb()

  // Squaring the haze lights the crowded heart of the stream, and keeps its edges clean.
  @threads.sample(uv).rgb() * 0.4 + haze * (haze * 9 + 0.25) * light.scattering
}
