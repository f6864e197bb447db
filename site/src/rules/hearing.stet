// Which echoes get through the noise of other bats' calls, and of crickets.
import shading { Vec2 }
import ./calls { Call }
import ./pitch { Band, Crowding, Song, band_count, kilohertz }

// After each call, a bat listens for this many ticks. Echoes from farther off come later.
pub const listening_ticks = 8

// A call rings on for this many ticks.
pub const call_ticks = 2

// A call in the next band masks this many times less than one in the same band.
const leak_divisor = 8

pub const loudest = 1_000_000

pub type Delay = Int where 0 <= it < listening_ticks
pub type Loudness = Int where 0 <= it <= loudest

pub type Source = rock | branch | wing | moth

// `facing` is the way that a surface faces, or that a creature flies. `index` says which bat or
// moth it came from.
pub data Echo {
  source: Source,
  index: Int = 0,
  at: Vec2,
  facing: Vec2,
  distance: F32,
  delay: Delay,
  strength: Loudness,
}

// An echo that was louder than the noise that came with it. Only this module can make one.
pub type Received { pub readonly echo: Echo, pub readonly noise: Int }
  claim @echo.strength > @noise

// All that a bat hears of others while it listens for the echoes of one call of its own.
pub type Din {
  pub readonly own: Call,
  pub readonly noise: [Int; listening_ticks],
  pub readonly crowding: Crowding,
}

pub fn Din.new(own: Call) -> Din {
  claim identical(result.own, own)
  claim every delay in 0..listening_ticks { result.noise[delay] == 0 }
  claim every band in 0..band_count { result.crowding[band] == 0 }

  Din { own, noise: [0; listening_ticks], crowding: [0; band_count] }
}

pub fn Din.overhear(edit self, other: Call, loudness: Loudness) {
  claim identical(@own, old @own)

  // A call adds to the noise only while it rings, and only in its own band or the next.
  claim every delay in 0..listening_ticks {
    is_ringing = other.tick <= @own.tick + delay < other.tick + call_ticks
    added = if is_ringing { masking(loudness, other.band, @own.band) } else { 0 }
    @noise[delay] == (old @noise)[delay] + added
  }

  // It crowds its own band, if any of it comes while the bat is listening.
  claim every band in 0..band_count {
    overlaps = @own.tick < other.tick + call_ticks and other.tick < @own.tick + listening_ticks
    added = if overlaps and band == other.band { loudness } else { 0 }
    @crowding[band] == (old @crowding)[band] + added
  }

  start = other.tick - @own.tick
  if start <= -call_ticks or start >= listening_ticks { return }
  @crowding[other.band] += loudness
  added_noise = masking(loudness, other.band, @own.band)
  for delay in max(start, 0)..min(start + call_ticks, listening_ticks) {
    @noise[delay] += added_noise
  }
}

// What a song adds to the crowding of a band.
pub spec fn song_crowding(song: Song, loudness: Int, band: Int) -> Int {
  (lowest, highest) = if song == :low { (25, 35) } else { (40, 50) }
  if 0 <= band < band_count and lowest <= kilohertz(band) <= highest { loudness } else { 0 }
}

// What a song adds to the noise in a bat's own band.
pub spec fn song_noise(song: Song, loudness: Int, own: Band) -> Int {
  song_crowding(song, loudness, own)
    + song_crowding(song, loudness, own - 1) / 8
    + song_crowding(song, loudness, own + 1) / 8
}

// A song never pauses, so it's noise for the whole of the listening. It's this loud in each band.
pub fn Din.hear_song(edit self, song: Song, loudness: Loudness) {
  claim identical(@own, old @own)
  claim every delay in 0..listening_ticks {
    @noise[delay] == (old @noise)[delay] + song_noise(song, loudness, @own.band)
  }

  claim every band in 0..band_count {
    @crowding[band] == (old @crowding)[band] + song_crowding(song, loudness, band)
  }

  added_noise = song.bands.sum(band => Int(masking(loudness, band, @own.band)))
  for edit noise in @noise { noise += added_noise }
  for band in song.bands { @crowding[band] += loudness }
}

fn masking(loudness: Loudness, band: Band, own: Band) -> Loudness {
  claim if band == own { result == loudness }
  claim if (band - own).abs() == 1 { result == loudness / 8 }
  claim if (band - own).abs() > 1 { result == 0 }

  match (band - own).abs() {
    0 => loudness
    1 => loudness / leak_divisor
    else => 0
  }
}

// Returns none if the echo is masked.
pub fn Din.receive(self, echo: Echo) -> Received? {
  claim (result is none) == (echo.strength <= @noise[echo.delay])
  claim if result is some(received) {
    identical(received.echo, echo) and received.noise == @noise[echo.delay]
  }

  noise = @noise[echo.delay]
  if echo.strength <= noise { return none }
  Received { echo, noise }
}
