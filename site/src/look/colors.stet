// Light takes its color from the pitch of the call that it stands for.
import shading { Rgb, rgb, srgb }
import ../rules/pitch { Band, band_count }

// From ember for the lowest band to ice for the highest. style.css has the same colors.
const band_hexes: [u32; band_count] = [0xff9430, 0xff5a54, 0xe650b4, 0x9560ff, 0x4088ff, 0x30dcf0]

const band_colors = band_hexes.map(hex => srgb(hex))

pub fn of_band(band: Band) -> Rgb { band_colors[band] }

pub fn brightness(color: Rgb) -> F32 { (color.r + color.g + color.b) / 3 }

// Leaves give back green, whatever pitch falls on them.
pub fn on_leaves(light: Rgb) -> Rgb { rgb(0.04, 0.9, 0.62) * brightness(light) + light * 0.15 }
