// Calls and echoes for other tests to use.
import shading { Vec2, vec2 }
import ./calls { Call, Voice }
import ./energy { Store }
import ./hearing { Delay, Din, Echo, Loudness, Received, Source }
import ./pitch { Band }

pub fn call(
  band: Band,
  tick: Int,
  caller: Int = 0,
  voice: Voice = :search,
  from: Vec2 = Vec2.zero(),
) -> Call {
  var store = Store(100)
  calls.make(edit store, caller, voice, band, from, tick) else panic("100 units pay for a call")
}

pub fn echo(delay: Delay, strength: Loudness) -> Echo {
  Echo { source: :rock, at: vec2(9, 0), facing: vec2(-1, 0), distance: 9, delay, strength }
}

// An echo that reached a bat at the origin, in silence.
pub fn received(source: Source, at: Vec2, facing: Vec2 = vec2(-1, 0), index: Int = 0) -> Received {
  faint = Echo { source, index, at, facing, distance: at.length(), delay: 0, strength: 1 }
  Din(call(0, 0)).receive(faint) else panic("silence masks nothing")
}
