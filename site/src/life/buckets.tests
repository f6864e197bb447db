import shading { vec2 }

test "a search finds each thing within its radius once, even past the world's edge" (
  places: List<(u8, u8)>,
  x: u8,
  y: u8,
  radius: u8,
) {
  points = places.map(place => vec2(F32(place.0), F32(place.1)) - 20)
  center = vec2(F32(x), F32(y)) - 20
  var buckets = Buckets.new<Vec2>(), found = 0
  for point in points { buckets.add(point, point) }
  buckets.visit_near(center, F32(radius), point => {
    if (point - center).length() <= F32(radius) { found += 1 }
  })

  expect found == points.count(point => (point - center).length() <= F32(radius))
}
