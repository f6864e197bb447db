// Draws a chorus of crickets, as a cluster of beads in the colors of its three bands.
import math { tau }
import shading { Quad, Rgba, Vec2, black, direction, sin, smoothstep }
import ../life/crickets { Chorus }
import ../rules/calls { Tick }
import ./colors

// A chorus shows for this many ticks after it's heard.
pub const song_ticks = 45

pub const pulse_ticks = 30

const radius: F32 = 3
const beads = 6

// `chorus` is as it was when it was last heard. `glint` goes from 1 down to 0 as that gets older,
// and `beat` is the angle that it has reached in its pulse.
pub data LitChorus { chorus: Chorus, glint: F32, beat: F32 }

pub fn LitChorus.new(chorus: Chorus, heard: Tick, now: Tick) -> LitChorus {
  // One bat listens only now and then, so the light holds steady until it's due to again.
  glint = smoothstep(song_ticks, 24, F32(now - heard))
  LitChorus { chorus, glint, beat: F32(now % pulse_ticks) / pulse_ticks * tau }
}

pub fn LitChorus.quad(self) -> Quad { Quad.square(@chorus.at, radius) }

// It shades what's behind it, or the ribbon would wash its colors out. `grain` is the width of a
// pixel, in the world's units.
pub fn LitChorus.color_at(self, place: Vec2, grain: F32) -> Rgba {
  offset = place - @chorus.at
  var color = black
  for k in 0..beads {
    swell = sin(@beat - F32(k % 3) * tau / 3)
    gap = (offset - direction(F32(k) * tau / beads) * 1.6).length() - (0.6 + swell * 0.17)
    bead = smoothstep(grain, -grain, gap) * (1.4 + swell * 0.5)
    color += colors.of_band(@chorus.song.bands[k % 3]) * bead
  }

  color.with_alpha(smoothstep(radius, 2.1, offset.length()) * 0.85 * @glint)
}
