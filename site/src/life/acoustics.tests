import ../rules/samples

fn echo_of(voice: Voice, source: Source, distance: F32) -> Echo {
  echo(samples.call(0, 0, voice: voice), source, Vec2.zero(), Vec2.zero(), distance)
}

test "the farther a thing is, the fainter its echo and the later" {
  (voice, source) = (each(Voice.all), each(Source.all))
  for units in 1..100 {
    (near, far) = (echo_of(voice, source, F32(units - 1)), echo_of(voice, source, F32(units)))
    expect far.strength <= near.strength and far.delay >= near.delay
  }

  (nearest, farthest) = (echo_of(voice, source, 1), echo_of(voice, source, 99))
  expect (nearest.delay, echo_of(voice, source, 51).delay, farthest.delay) == (0, 4, 7)
  expect farthest.strength * 10 < nearest.strength
}

test "a neighbor's call drowns out far rock, but not near rock or the echo of a shout" {
  neighbor = overheard(samples.call(0, 0), 6)
  expect echo_of(:search, :rock, 30).strength < neighbor < echo_of(:search, :rock, 5).strength
  expect neighbor
    < echo_of(:shout, :rock, 30).strength
    < overheard(samples.call(0, 0, voice: :shout), 6)
  expect overheard(samples.call(0, 0), 12) < echo_of(:search, :rock, 30).strength
}

test "a song is as loud as 30 ordinary calls" {
  distance = F32(each(0..60)) / 2
  expect song(distance) == 30 * overheard(samples.call(0, 0), distance)
}
