// Soundings, and ways to play a colony, for other tests to use.
import shading { vec2 }
import ../rules/calls { Tick, ticks_per_second }
import ../rules/hearing { Received }
import ../rules/pitch { Band, Crowding }
import ../rules/samples
import ./air { Sounding }
import ./bat { Bat }
import ./colony { Colony }

// By default it's for a call by bat 0 in band 4, which is one of those that are drawn as a ring.
pub fn sounding(
  received: List<Received>,
  caller: Int = 0,
  band: Band = 4,
  tick: Tick = 0,
  crowding: Crowding = [0; 6],
) -> Sounding {
  call = samples.call(band, tick, caller: caller)
  Sounding { call, heading: vec2(1, 0), received, masked: 9, crowding }
}

// Plays on until this many seconds after the first dusk began.
pub fn play_to(edit colony: Colony, seconds: Int) {
  while colony.now < seconds * ticks_per_second { colony.step() }
}

// The middle of the first night's first reach, where the stream is thick.
pub const first_reach = vec2(115, 76)

pub fn is_in_reach(bat: Bat) -> Bool {
  bat.is_flying() and (bat.flight.at - first_reach).length() < 12
}

// Plays on, and returns the percentage of the bats in that reach that are like this.
pub fn percent_in_reach(edit colony: Colony, until: Int, is_counted: fn(Bat, Tick) -> Bool) -> Int {
  var counted = 0, all = 0
  while colony.now < until * ticks_per_second {
    colony.step()
    for bat in colony.bats {
      if not is_in_reach(bat) { continue }
      all += 1
      if is_counted(bat, colony.now) { counted += 1 }
    }
  }

  counted * 100 / all
}
