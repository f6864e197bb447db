import shading { vec2 }
import ./hearing { Received, Source }
import ./samples { received }

const east = vec2(1, 0)
const south = vec2(0, 1)

// Flies east from the origin at top speed, having just heard these echoes.
fn flown(echoes: [Received], intent: Intent, ticks: Int = 12) -> Flight {
  var picture = Picture(), flight = Flight { at: Vec2.zero(), heading: east, pace: fastest }
  for echo in echoes { picture.note(echo, 0) }
  for now in 0..ticks { flight.fly(picture, intent, now) }
  flight
}

test "a bat that hears nothing flies straight on, and slows" {
  flight = flown([], Intent { way: south }, ticks: 30)
  expect (flight.heading, flight.pace) == (east, 35)
  expect flight.velocity().length() < 7
}

test "a bat can keep to its way only while it hears rock" {
  expect flown([received(:rock, vec2(40, 0))], Intent { way: south }).heading.y > 0.5
  expect flown([received(:moth, vec2(5, 0))], Intent { way: south }).heading == east
}

test "a bat veers round a branch, on the side that's open" {
  expect flown([received(:branch, vec2(6, 0), vec2(-0.8, 0.6))], Intent { way: east }).heading.y
    > 0.5
  expect flown([received(:branch, vec2(6, 0), vec2(-0.8, -0.6))], Intent { way: east }).heading.y
    < -0.5
}

test "a follower turns toward the bat ahead, and one that spreads out turns away" {
  ahead = [received(:wing, vec2(4, 2), east)]
  expect flown(ahead, Intent { way: east, tactic: :follow }).heading.y > 0.05
  expect flown(ahead, Intent { way: east, tactic: :spread_out }).heading.y < -0.3
}

test "only a hungry bat turns after a moth" {
  moth = [received(:moth, vec2(3, 6))]
  expect flown(moth, Intent { way: east, is_hungry: true }).heading.y > 0.5
  expect flown(moth, Intent { way: east }).heading == east
}

test "each tick that a bat hears nothing carries it less far, until it's down to a flutter" {
  var flight = Flight { at: Vec2.zero(), heading: east, pace: fastest }, strides = List<F32>()
  for now in 0..30 {
    from = flight.at
    flight.fly(Picture(), Intent { way: south }, now)
    strides.push(flight.at.x - from.x)
  }

  expect every k in 1..22 { strides[k] < strides[k - 1] - 0.001 }
  expect every k in 21..30 { 0.1 < strides[k] < 0.12 }
}

test "an echo stops steering a bat after 0.6 seconds, even while another is recent" {
  (source, tactic) = (each(Source.all), each(Tactic.follow, Tactic.spread_out))
  intent = Intent { way: south, tactic, is_hungry: true }
  flight = Flight { at: Vec2.zero(), heading: east }
  var picture = Picture()
  picture.note(received(source, vec2(2, 1), vec2(0.6, -0.8)), 100)

  // This one is too far off to matter.
  picture.note(received(if source == :branch { :wing } else { :branch }, vec2(50, 0)), 130)
  expect flight.flown(picture, intent, 136).heading != east
  expect flight.flown(picture, intent, 137).heading == east
}

test "a bat veers off rock that's just ahead, though its way leads straight on" {
  side = each(F32(0.6), F32(-0.6))
  wall = [received(:rock, vec2(2, 0), vec2(-0.8, side))]
  expect flown(wall, Intent { way: east }).heading.y * side > 0.3
}
