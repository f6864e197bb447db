// Draws the rock and the trees. Every color here is multiplied by the light of echoes, so whatever
// isn't heard is black.
import graphics { Texture }
import shading { Rgb, Vec2, abs, exp, floor, fract, noise, rgba, smoothstep, transparent, vec2 }
import ../life/land
import ./colors
import ./light { Light }

const pixels_per_unit = 6

// The texture holds the distances to the rock, the trees and the cave, in that order.
pub type Scenery { distances: Texture }

pub fn Scenery.new() -> Scenery {
  sampler = graphics.Sampler { repeats: false, mipmaps: false }
  distances = graphics.create_texture_by_drawing(
    land.width * pixels_per_unit,
    land.height * pixels_per_unit,
    transparent,
    sampler: sampler,
    (edit pass) => {
      pass.camera = light.whole_world
      pass.fill_with_alpha(:replace, pixel => {
        at = pixel.position_2d()
        rgba(land.rock_distance(at), land.tree_distance(at), land.cave_distance(at), 1)
      })
    },
  )

  Scenery { distances }
}

pub fn Scenery.is_rock(self, at: Vec2) -> Bool { @distances.sample(at / land.size).r < 0 }

// `grain` is the width of a pixel, in the world's units.
pub fn Scenery.color_at(self, at: Vec2, lit: Light, grain: F32) -> Rgb {
  distances = @distances.sample(at / land.size)
  (direct, spill) = (lit.at(at), lit.around(at))
  is_cave = smoothstep(4, 2, distances.b) * smoothstep(land.mouth.x + 3, land.mouth.x - 6, at.x)

  // Most of the picture is open air, which is much cheaper to draw.
  if is_cave <= 0 and distances.r > 1 and distances.g > 1 { return spill * mist(at) }
  stone = stone_at(at)
  rock_depth = noise(at * 1.7) * 0.4 - 0.2 - distances.r
  behind = (spill * mist(at)).mix(spill * (0.015 + stone * 0.1), is_cave)
  behind
    .mix(tree_color(at, -distances.g, direct + spill), smoothstep(grain, -grain, distances.g))
    .mix(rock_color(stone, rock_depth, direct, spill), smoothstep(-grain, grain, rock_depth))
}

fn mist(at: Vec2) -> F32 { 0.015 + noise(at * vec2(0.04, 0.22)) * 0.06 }

fn rock_color(stone: F32, depth: F32, direct: Rgb, spill: Rgb) -> Rgb {
  rim = exp(-abs(depth) * 4.5)
  direct * (rim * 0.8 + stone * 0.42) + spill * (stone * 0.22)
}

// How much light the stone gives back. It lies in tilted beds, which are cracked into blocks.
fn stone_at(at: Vec2) -> F32 {
  warp = noise(at * 0.12) * 3 + noise(at * 0.9) * 0.35
  bedded = vec2(at.x + warp, at.y + at.x * 0.16 + warp)
  block = cell(bedded * vec2(0.2, 0.5))
  speckle = 0.7 + noise(bedded * vec2(1.5, 6)) * 0.6
  bevel = smoothstep(0.25, 0.05, block.edge) * 0.25
  (0.15 + block.shade.powi(2) * 0.75 + bevel) * smoothstep(0, 0.07, block.edge) * speckle
}

fn tree_color(at: Vec2, depth: F32, lit: Rgb) -> Rgb {
  leaf = cell(at * vec2(1.1, 1.7))
  foliage = smoothstep(0.05, 0.3, leaf.edge) * (0.1 + leaf.shade.powi(2))
  colors.on_leaves(lit) * (foliage * 0.6 + exp(-abs(depth) * 6) * 0.3)
}

// One tile of a crazy paving. `edge` is roughly how far it is to the next tile.
data Cell { edge: F32, shade: F32 }

fn cell(at: Vec2) -> Cell {
  var nearest: F32 = 9, second: F32 = 9, shade: F32 = 0
  for k in 0..9 {
    corner = at.map(floor) + vec2(F32(k % 3 - 1), F32(k / 3 - 1))
    luck = noise(corner)
    distance = (corner + vec2(luck, fract(luck * 37)) - at).length()
    second = min(second, max(distance, nearest))
    if distance < nearest { (nearest, shade) = (distance, fract(luck * 91)) }
  }

  Cell { edge: second - nearest, shade }
}
