// The figures that the page shows.
import shading { Vec2 }
import ./life/bat { Bat }
import ./life/colony { Colony }
import ./life/night { Census, Hour }
import ./look/camera { Camera }
import ./look/sight { Sight }
import ./rules/calls { Tick }
import ./rules/pitch { Band, band_count }
import ./rules/steering { Tactic }

pub type Doing = groping | hunting | flying(Tactic)

// The window runs from (0, 0) at its top left to (1, 1).
pub data BatReport {
  number: Int,
  band: Band,
  energy: Int,
  doing: Doing,
  hears_crickets: Bool,
  is_sent: Bool,
  in_window: Vec2,
}

// `sight` is that of a viewer who is with this bat.
fn BatReport.new(bat: Bat, colony: Colony, sight: Sight, camera: Camera) -> BatReport {
  BatReport {
    number: bat.index + 1,
    band: bat.band,
    energy: bat.store.level,
    doing: doing(bat, colony.now),
    hears_crickets: not sight.lit_choruses(colony.air.crickets, colony.now).is_empty(),
    is_sent: colony.sending?.bat == bat.index,
    in_window: camera.to_window(bat.flight.at),
  }
}

fn doing(bat: Bat, now: Tick) -> Doing {
  if bat.picture.is_blank(now) { return :groping }
  if bat.quarry(now) is none { :flying(bat.intent.tactic) } else { :hunting }
}

// `night` counts from 1, and `bands` has how many flying bats call in each. Those that have no
// recent echo are `deaf`.
pub data Report {
  night: Int,
  hour: Hour,
  is_asleep: Bool,
  census: Census,
  deaf: Int,
  bands: [Int; band_count],
  percent_masked: Int?,
  moths_aloft: Int,
  moths_eaten: Int,
  choruses: Int,
  companion: BatReport?,
}

// A running count of echoes, in which those of the last second count most.
pub type EchoTally { masked: F64 = 0.0, all: F64 = 0.0 }

pub fn EchoTally.new() -> EchoTally { EchoTally {} }

pub fn EchoTally.add_tick(edit self, received: Int, masked: Int) {
  @masked = @masked * 0.98 + F64(masked)
  @all = @all * 0.98 + F64(received + masked)
}

fn EchoTally.percent_masked(self) -> Int? {
  if @all < 1.0 { none } else { (100.0 * @masked / @all).round().to_int() }
}

pub fn Report.new(colony: Colony, tally: EchoTally, sight: Sight, camera: Camera) -> Report {
  // The colony is never said to sleep while a bat is out, and always is on a day when all are home.
  claim result.is_asleep
    == (colony.night.hour == :day and every bat in colony.bats { bat.errand == :roosting })

  census = colony.census()
  var bands = [0; band_count]
  for bat in colony.bats {
    if bat.is_flying() { bands[bat.band] += 1 }
  }

  Report {
    night: colony.night.number + 1,
    hour: colony.night.hour,
    is_asleep: colony.night.hour == :day and census.roosting == colony.bats.size,
    census,
    deaf: colony.bats.count(bat => bat.is_flying() and bat.picture.is_blank(colony.now)),
    bands,
    percent_masked: tally.percent_masked(),
    moths_aloft: colony.air.swarm.aloft(),
    moths_eaten: colony.air.swarm.eaten,
    choruses: colony.air.crickets.choruses.size,
    companion: sight.companion.map(index => BatReport(colony.bats[index], colony, sight, camera)),
  }
}
