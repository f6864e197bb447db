// Calls and echoes for other tests to use.
import shading { Vec2, vec2 }
import ./calls { Call }
import ./energy { Store }
import ./hearing { Delay, Echo, Loudness }
import ./pitch { Band }

pub fn call(band: Band, tick: Int) -> Call {
  var store = Store(100)
  calls.make(edit store, 0, :search, band, Vec2.zero(), tick) else panic("100 units pay for a call")
}

pub fn echo(delay: Delay, strength: Loudness) -> Echo {
  Echo { source: :rock, at: vec2(9, 0), facing: vec2(-1, 0), distance: 9, delay, strength }
}
