// Calls. Only this module can make one, and it always takes the price from a Store.
import shading { Vec2 }
import ./energy { Energy, Store }
import ./pitch { Band }

// Time is counted in ticks since the world began.
pub type Tick = Size

pub const ticks_per_second = 60
pub const tick_seconds: F32 = 1.0 / 60.0

// A weary bat whispers, a hunting one buzzes, and one that hears nothing shouts. `pause` is the
// least number of ticks until its next call.
pub table Voice | cost: Energy | power: F32 | pause: Int {
  whisper       | 1            | 0.6        | 18
  buzz          | 1            | 0.8        | 8
  search        | 2            | 1.0        | 11
  shout         | 5            | 2.5        | 11
}

// `caller` is the bat's number in the colony.
pub type Call {
  pub readonly caller: Int,
  pub readonly voice: Voice,
  pub readonly band: Band,
  pub readonly from: Vec2,
  pub readonly tick: Tick,
}

// Returns none if the store can't pay for the call.
pub fn make(
  edit store: Store,
  caller: Int,
  voice: Voice,
  band: Band,
  from: Vec2,
  tick: Tick,
) -> Call? {
  claim (result is none) == (old store.level < voice.cost)
  claim if result is some(call) {
    store.level == old store.level - call.voice.cost and call.voice == voice and call.band == band
  } else {
    identical(store, old store)
  }

  claim if result is some(call) {
    call.caller == caller and call.tick == tick and identical(call.from, from)
  }

  // No voice is free, so a bat with an empty store is silent.
  claim if result is not none { store.level < old store.level }

  if not store.pay(voice.cost) { return none }
  Call { caller, voice, band, from, tick }
}
