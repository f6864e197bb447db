// Which sounds the viewer hears on each tick. page/detector.stet plays them.
import shading { random }
import ../life/colony { Colony }
import ../life/crickets { Chorus }
import ../look/sight { Sight }
import ../look/singers { pulse_ticks }
import ../rules/calls { Call }

// The call to play aloud for this tick. It's any of the companion's, or a sample of the colony's.
pub fn audible_call(colony: Colony, sight: Sight) -> Call? {
  if sight.companion is none and random(colony.now) > 0.2 { return none }
  heard = colony.soundings.filter_map(sounding => {
    if sight.hears_with(sounding.call.caller) { sounding.call } else { none }
  })

  heard.get(colony.now % max(heard.size, 1))
}

// The choruses that start a trill on this tick. Each one that shows does so once in each pulse.
pub fn trilling(colony: Colony, sight: Sight) -> List<Chorus> {
  claim every chorus in result {
    any lit in sight.lit_choruses(colony.air.crickets, colony.now) { identical(lit.chorus, chorus) }
  }

  if colony.now % pulse_ticks != 0 { return [] }
  sight.lit_choruses(colony.air.crickets, colony.now).map(lit => lit.chorus)
}
