test "zooming keeps the place under the pointer where it is" {
  var camera = Camera()
  camera.follow_gesture(vec2(0.75, 0.5), vec2(0.75, 0.5), 2)
  expect (camera.to_world(vec2(0.75, 0.5)) - vec2(156, 65)).length() < 0.01
  expect camera.view().size == vec2(104, 65)
}

test "no window or gesture shows past the world's edge" (width: u8, gestures: List<(i8, i8, u8)>) {
  var camera = Camera()
  camera.resize(F32(width) / 64 + 0.1)
  for (x, y, scale) in gestures {
    camera.follow_gesture(vec2(0.5, 0.5), vec2(F32(x), F32(y)) / 50, F32(scale) / 64)
  }

  (top_left, bottom_right) = (camera.to_world(vec2(0, 0)), camera.to_world(vec2(1, 1)))
  expect top_left.x >= 0 and top_left.y >= 0
  expect bottom_right.x < 208.01 and bottom_right.y < 130.01
}
