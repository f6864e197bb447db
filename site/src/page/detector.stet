// A bat detector, which plays some of the calls, and the crickets, at a pitch that people can hear.
import browser
import shading { Vec2 }
import ../life/crickets { Chorus }
import ../life/land
import ../rules/calls { Call }
import ../rules/pitch { band_count }

// The bands are tuned to a pentatonic scale, so that any crowd of them sounds well together.
const hertz: [F64; band_count] = [523.25, 587.33, 659.26, 783.99, 880.0, 1046.5]
const chirp_seconds = 0.3

const trill_notes = 9
const note_seconds = 0.035

pub var is_on = false

// A browser allows sound only after a click or a key press, so this is made when it's turned on.
var audio: AudioContext? = none

pub fn toggle() {
  if @audio is none and window.supports("AudioContext") { @audio = AudioContext() }
  @is_on = not @is_on
}

// Like a real call, a chirp sweeps down to its note.
pub fn chirp(call: Call) {
  if not @is_on { return }
  context = @audio else return
  (now, note) = (context.current_time, hertz[call.band])
  tone = OscillatorNode(context)
  tone.frequency.set_value_at_time(note * 2.0, now)
  tone.frequency.exponential_ramp_to_value_at_time(note, now + 0.02)

  volume = GainNode(context)
  volume.gain.set_value_at_time(0.03 * F64(call.voice.power), now)
  volume.gain.exponential_ramp_to_value_at_time(0.0001, now + chirp_seconds)
  connect(context, tone, volume, call.from)
  tone.start(now)
  tone.stop(now + chirp_seconds)
}

// A trill runs round a chorus's three notes, two octaves above the bats and softer than any.
pub fn trill(chorus: Chorus) {
  if not @is_on { return }
  context = @audio else return
  now = context.current_time
  (tone, volume) = (OscillatorNode(context), GainNode(context, gain: 0.0))
  for k in 0..trill_notes {
    start = now + F64(k) * note_seconds
    tone.frequency.set_value_at_time(hertz[chorus.song.bands[k % 3]] * 4.0, start)
    volume.gain.set_value_at_time(0.0, start)
    volume.gain.linear_ramp_to_value_at_time(0.006, start + note_seconds * 0.2)
    volume.gain.linear_ramp_to_value_at_time(0.0, start + note_seconds * 0.8)
  }

  connect(context, tone, volume, chorus.at)
  tone.start(now)
  tone.stop(now + trill_notes * note_seconds)
}

fn connect(context: AudioContext, tone: OscillatorNode, volume: GainNode, from: Vec2) {
  side = StereoPannerNode(context, pan: F64(from.x / land.size.x - 0.5) * 1.6)
  tone.connect(volume)
  volume.connect(side)
  side.connect(context.destination)
}
