// The figures that the page shows.
import ./life/colony { Colony }
import ./life/night { Census, Hour }
import ./rules/pitch { band_count }

// `night` counts from 1, and `bands` has how many flying bats call in each.
pub data Report {
  night: Int,
  hour: Hour,
  census: Census,
  bands: [Int; band_count],
  percent_masked: Int?,
  moths_aloft: Int,
  moths_eaten: Int,
}

// A running count of echoes, in which those of the last second count most.
pub type EchoTally { masked: F64 = 0.0, all: F64 = 0.0 }

pub fn EchoTally.new() -> EchoTally { EchoTally {} }

pub fn EchoTally.add_tick(edit self, received: Int, masked: Int) {
  @masked = @masked * 0.98 + F64(masked)
  @all = @all * 0.98 + F64(received + masked)
}

fn EchoTally.percent_masked(self) -> Int? {
  if @all < 1.0 { none } else { (100.0 * @masked / @all).round().to_int() }
}

pub fn Report.new(colony: Colony, tally: EchoTally) -> Report {
  var bands = [0; band_count]
  for bat in colony.bats {
    if bat.is_flying() { bands[bat.band] += 1 }
  }

  Report {
    night: colony.night.number + 1,
    hour: colony.night.hour,
    census: colony.census(),
    bands,
    percent_masked: tally.percent_masked(),
    moths_aloft: colony.air.swarm.aloft(),
    moths_eaten: colony.air.swarm.eaten,
  }
}
