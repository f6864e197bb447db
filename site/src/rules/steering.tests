import shading { vec2 }
import ./hearing { Received }
import ./samples { received }

const east = vec2(1, 0)
const south = vec2(0, 1)

// Flies east from the origin at top speed, having just heard these echoes.
fn flown(echoes: [Received], intent: Intent, ticks: Int = 12) -> Flight {
  var picture = Picture(), flight = Flight { at: Vec2.zero(), heading: east, pace: fastest }
  for echo in echoes { picture.note(echo, 0) }
  for now in 0..ticks { flight.fly(picture, intent, now) }
  flight
}

test "a bat that hears nothing flies straight on, and slows" {
  flight = flown([], Intent { way: south }, ticks: 30)
  expect (flight.heading, flight.pace) == (east, 35)
  expect flight.velocity().length() < 7
}

test "a bat can keep to its way only while it hears rock" {
  expect flown([received(:rock, vec2(40, 0))], Intent { way: south }).heading.y > 0.5
  expect flown([received(:moth, vec2(5, 0))], Intent { way: south }).heading == east
}

test "a bat veers round a branch, on the side that's open" {
  expect flown([received(:branch, vec2(6, 0), vec2(-0.8, 0.6))], Intent { way: east }).heading.y
    > 0.5
  expect flown([received(:branch, vec2(6, 0), vec2(-0.8, -0.6))], Intent { way: east }).heading.y
    < -0.5
}

test "a follower turns toward the bat ahead, and one that spreads out turns away" {
  ahead = [received(:wing, vec2(4, 2), east)]
  expect flown(ahead, Intent { way: east, tactic: :follow }).heading.y > 0.05
  expect flown(ahead, Intent { way: east, tactic: :spread_out }).heading.y < -0.3
}

test "only a hungry bat turns after a moth" {
  moth = [received(:moth, vec2(3, 6))]
  expect flown(moth, Intent { way: east, is_hungry: true }).heading.y > 0.5
  expect flown(moth, Intent { way: east }).heading == east
}
