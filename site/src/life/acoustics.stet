// How loud a sound is when it arrives, and how late. Sound is slowed and its fading is gentler than
// in real air, so that a valley full of echoes can be watched.
import shading { Vec2 }
import ../rules/calls { Call, Voice }
import ../rules/hearing { Echo, Loudness, Source, listening_ticks, loudest }

// An echo from this far comes back just as the bat stops listening.
pub const farthest_echo: F32 = 100

// Another bat's call, heard directly.
pub fn overheard(call: Call, distance: F32) -> Loudness { direct(call.voice, distance) }

// In each of its bands, a chorus of crickets is as loud as 30 ordinary calls.
pub fn song(distance: F32) -> Loudness { 30 * direct(:search, distance) }

fn direct(voice: Voice, distance: F32) -> Loudness {
  loudness(voice, 9000 / (4 + distance * distance))
}

pub fn echo(
  call: Call,
  source: Source,
  at: Vec2,
  facing: Vec2,
  distance: F32,
  index: Int = 0,
) -> Echo {
  delay = (distance / farthest_echo * F32(listening_ticks)).to_int_clamped(0, listening_ticks - 1)
  strength = loudness(call.voice, reflection(source, distance))
  Echo { source, index, at, facing, distance, delay, strength }
}

// A broad surface can be heard from much farther away than a small body.
fn reflection(source: Source, distance: F32) -> F32 {
  match source {
    :rock => 5000 / (4 + distance)
    :branch => 9000 / (3 + distance)
    :wing => 2000 / (1 + distance * distance)
    :moth => 9000 / (6 + distance * distance)
  }
}

fn loudness(voice: Voice, at_unit_power: F32) -> Loudness {
  (voice.power * at_unit_power).to_int_clamped(1, loudest)
}
