import shading { vec2 }
import ../rules/hearing { Received }
import ../rules/samples

// A call by bat 0 in band 4, which is one of those that get a ring.
fn sounding(received: List<Received>) -> Sounding {
  Sounding { call: samples.call(4, 0), heading: vec2(1, 0), received, masked: 9, crowding: [0; 6] }
}

test "a call whose echoes were all masked lights nothing" {
  var sight = Sight(1)
  sight.take_in([sounding([])], [], 8)
  expect sight == Sight(1)
}

test "a received echo lights where it came from, in the caller's pitch, and briefly" {
  var sight = Sight(1)
  sight.take_in(
    [sounding([samples.received(:rock, vec2(9, 3)), samples.received(:wing, vec2(2, 0))])],
    [],
    8,
  )
  expect sight.glimmers.map(glimmer => (glimmer.at, glimmer.color))
    == [(vec2(9, 3), colors.of_band(4))]
  expect sight.wings[0].light(8) == colors.of_band(4)
  expect sight.rings.size == 1

  for now in 9..=38 { sight.take_in([], [], now) }
  expect sight.glimmers.is_empty() and sight.rings.is_empty()
  expect sight.wings[0].light(38) == black
}

test "with a companion, no other bat's echoes give light" {
  var sight = Sight(2)
  sight.listen_with(1)
  sight.take_in([sounding([samples.received(:rock, vec2(9, 3))])], [], 8)
  expect sight.glimmers.is_empty()
  sight.listen_with(0)
  sight.take_in([sounding([samples.received(:rock, vec2(9, 3))])], [], 9)
  expect sight.glimmers.size == 1
}
