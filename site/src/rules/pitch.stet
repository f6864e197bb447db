// The bands of pitch that a bat can call in, and how it moves between them.

pub const band_count = 6

// Band 0 is the lowest.
pub type Band = Int where 0 <= it < band_count

// How much sound a bat has heard from other bats and from crickets in each band.
pub type Crowding = [Int; band_count]

pub fn kilohertz(band: Band) -> Int { 25 + 5 * band }

// Crickets sing in three bands at once.
pub table Song | bands: [Band; 3] {
  low          | [0, 1, 2]
  high         | [3, 4, 5]
}

// The least crowded band. If several tie, it's the one that's nearest to the bat's own.
pub fn least_crowded(crowding: Crowding, own: Band) -> Band {
  claim every band in 0..band_count { crowding[result] <= crowding[band] }
  claim every band in 0..band_count {
    if crowding[band] == crowding[result] { (result - own).abs() <= (band - own).abs() }
  }

  var best = own
  for band in 0..band_count {
    is_nearer = (band - own).abs() < (best - own).abs()
    if crowding[band] < crowding[best] or (crowding[band] == crowding[best] and is_nearer) {
      best = band
    }
  }

  best
}

// A voice can't leap, so it moves one band at a time toward the least crowded.
pub fn shift(own: Band, crowding: Crowding) -> Band {
  spec goal = least_crowded(crowding, own)
  claim (result - own).abs() <= 1
  claim (result - goal).abs() == max((own - goal).abs() - 1, 0)

  // A bat never gives up a band that's as quiet as any, and never keeps one that isn't.
  claim (result == own) == (every band in 0..band_count { crowding[own] <= crowding[band] })

  own + (least_crowded(crowding, own) - own).clamp(-1, 1)
}
