import shading { vec2 }
import ../rules/pitch { Song }

// The color of the bead that's this many sixths of the way round a chorus at the origin.
fn bead_color(lit: LitChorus, sixths: Int) -> Rgba {
  lit.color_at(direction(F32(sixths) * tau / 6) * 1.6, 0.1)
}

test "a chorus pulses in the colors of its three bands, and is clear beyond its edge" {
  (song, lowest) = each((Song.low, 0), (Song.high, 3))
  chorus = Chorus { number: 0, song, at: Vec2.zero() }
  (lit, later) = (LitChorus(chorus, 2, 2), LitChorus(chorus, 17, 17))
  for k in 0..6 {
    (color, wanted) = (bead_color(lit, k).rgb(), colors.of_band(lowest + k % 3))
    expect (color.r / color.b / (wanted.r / wanted.b) - 1).abs() < 0.01
    expect (colors.brightness(color) - colors.brightness(bead_color(later, k).rgb())).abs() > 0.1
  }

  expect lit.color_at(vec2(2.9, 2.9), 0.1).a == 0
}
