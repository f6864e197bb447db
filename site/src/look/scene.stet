// Draws one frame.
import browser
import gpu
import graphics { Frame }
import shading { Camera2d, Rgb, exp, rgb }
import ../life/colony { Colony }
import ./light { Light }
import ./scenery { Scenery }
import ./sight { Sight }
import ./wings { Figure }

// The color of wherever nothing is heard.
const darkness = rgb(0.0012, 0.0012, 0.004)

// `ticks` is how many have passed since the last frame.
pub fn draw(
  canvas: HTMLCanvasElement,
  scenery: Scenery,
  colony: Colony,
  sight: Sight,
  camera: Camera2d,
  ticks: F32,
) {
  var frame = Frame.new(canvas)
  grain = camera.size.y / F32(frame.height)
  lit = Light(edit frame, sight.glimmers, ticks)
  flyers = gpu.Buffer.of(figures(colony, sight))
  frame.render_to_screen(darkness, (edit pass) => {
    pass.camera = camera
    pass.fill(pixel => darkness + scenery.color_at(pixel.position_2d(), lit, grain))
    pass.draw_quads(
      flyers,
      :alpha,
      bat => bat.quad(),
      (pixel, bat) => bat.color_at(pixel.uv, grain),
    )
  })
}

fn figures(colony: Colony, sight: Sight) -> List<Figure> {
  colony.bats.filter_map(bat => {
    if not bat.is_flying() { return none }
    Figure(bat, sight.wings[bat.index].light(colony.now), colony.now)
  })
}
