import shading { vec2 }
import ./samples

test "a picture keeps the nearest echo of the latest call, and forgets it after 0.6 seconds" {
  var picture = Picture()
  picture.note(samples.received(:rock, vec2(2, 0)), 100)
  for x in [7, 5, 9] { picture.note(samples.received(:rock, vec2(F32(x), 0)), 110) }
  expect picture.recall(:rock, 146)?.at == vec2(5, 0)
  expect picture.recall(:moth, 146) is none
  expect not picture.is_blank(146)
  expect picture.recall(:rock, 147) is none
  expect picture.is_blank(147)
}

test "only a far echo keeps a picture fresh" {
  var picture = Picture()
  picture.note(samples.received(:wing, vec2(2, 0)), 0)
  expect picture.is_stale(0)
  picture.note(samples.received(:rock, vec2(30, 0)), 0)
  expect not picture.is_stale(24)
  expect picture.is_stale(25)
}
