// Draws one frame.
import browser
import gpu
import graphics { Frame, RenderPass }
import shading { Quad, Rgb, exp, rgb, transparent }
import ../world { World }
import ./colors
import ./foliage
import ./light { Light }
import ./ribbon { Ribbon }
import ./rings
import ./scenery { Scenery }
import ./wings { LitBat }

// The color of wherever nothing is heard.
const darkness = rgb(0.001, 0.0012, 0.0045)

// `ticks` is how many have passed since the last frame.
pub fn draw(canvas: HTMLCanvasElement, scenery: Scenery, world: World, ticks: F32) {
  var frame = Frame.new(canvas)
  camera = world.camera.view()
  grain = camera.size.y / F32(frame.height)
  flyers = gpu.Buffer.of(lit_bats(world))
  lit = Light(edit frame, world.sight, ticks)
  ribbon = Ribbon(edit frame, world.sight, flyers, ticks)
  picture = frame.render_to_texture(frame.width, frame.height, transparent, (edit pass) => {
    pass.camera = camera
    pass.fill(pixel => {
      at = pixel.position_2d()
      scenery.color_at(at, lit, grain) + ribbon.color_at(at)
    })

    draw_sleepers(edit pass, world, scenery, lit, grain)
    draw_branches(edit pass, world, lit, grain)
    draw_returns(edit pass, world, grain)
    draw_choruses(edit pass, world, grain)
    draw_rings(edit pass, world, grain)
    draw_bats(edit pass, flyers, grain)
    draw_moths(edit pass, world, grain)
  })

  frame.render_to_screen(darkness, (edit pass) => {
    pass.fill(pixel => darkness + exposed(pixel.sample(picture, pixel.uv).rgb()))
  })
}

// Lets bright light roll off toward white, as it does on film.
fn exposed(color: Rgb) -> Rgb {
  overflow = colors.brightness(color).powi(2) * 0.12
  color.map(channel => 1 - exp(-(channel + overflow) * 1.3))
}

fn lit_bats(world: World) -> List<LitBat> {
  world.colony.bats.filter_map(bat => {
    if not bat.is_flying() { return none }
    LitBat(bat, world.sight, world.colony.now)
  })
}

fn draw_sleepers(edit pass: RenderPass, world: World, scenery: Scenery, lit: Light, grain: F32) {
  perches =
    world.colony.bats.filter_map(bat => if bat.errand == :roosting { bat.perch } else { none })
  pass.draw_quads(
    gpu.Buffer.of(perches),
    :alpha,
    perch => wings.sleeper_quad(perch),
    (pixel, perch) => {
      if scenery.is_rock(pixel.position_2d()) { return none }
      wings.sleeper_color(pixel.position_2d() - perch, lit.at(perch) + lit.around(perch), grain)
    },
  )
}

fn draw_branches(edit pass: RenderPass, world: World, lit: Light, grain: F32) {
  hung = gpu.Buffer.of(world.colony.air.thicket.branches)
  pass.draw_quads(
    hung,
    :alpha,
    branch => foliage.quad(branch),
    (pixel, branch) => {
      at = pixel.position_2d()
      foliage.color_at(branch, at, lit.at(at) + lit.around(at), grain)
    },
  )
}

fn draw_choruses(edit pass: RenderPass, world: World, grain: F32) {
  pass.draw_quads(
    gpu.Buffer.of(world.lit_choruses()),
    :alpha,
    chorus => chorus.quad(),
    (pixel, chorus) => chorus.color_at(pixel.position_2d(), grain),
  )
}

fn draw_rings(edit pass: RenderPass, world: World, grain: F32) {
  pass.draw_quads(
    gpu.Buffer.of(world.sight.rings),
    :add,
    ring => ring.quad(),
    (pixel, ring) => ring.color_at(pixel.position_2d(), grain),
  )
}

fn draw_bats(edit pass: RenderPass, flyers: gpu.Buffer<LitBat>, grain: F32) {
  pass.draw_quads(flyers, :alpha, bat => bat.quad(), (pixel, bat) => bat.color_at(pixel.uv, grain))
}

fn draw_moths(edit pass: RenderPass, world: World, grain: F32) {
  pass.draw_quads(
    gpu.Buffer.of(world.sight.lit_moths(world.colony.air.swarm, world.colony.now)),
    :add,
    moth => moth.quad(),
    (pixel, moth) => moth.color_at(pixel.position_2d(), grain),
  )
  pass.draw_quads(
    gpu.Buffer.of(world.sight.puffs),
    :add,
    puff => puff.quad(),
    (pixel, puff) => puff.color_at(pixel.position_2d()),
  )
}

// With one bat, there's room to show each echo on its way back.
fn draw_returns(edit pass: RenderPass, world: World, grain: F32) {
  ear = world.colony.bats[world.sight.companion else return].flight.at
  pass.draw_quads(
    gpu.Buffer.of(world.sight.glimmers),
    :add,
    glimmer => Quad.stroke(glimmer.at, ear, 1.2),
    (pixel, glimmer) => rings.return_color(glimmer, ear, pixel.position_2d(), grain),
  )
}
