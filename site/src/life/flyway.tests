test "every route runs through open air, from the chamber to beyond the world's edge" {
  ground = land.Land()
  for night in 0..3 {
    marks = Flyway.outward(night).marks
    expect marks.all(mark => ground.clearance(mark) > 2)
    expect (marks[0] - land.chamber).length() < 20
    expect not land.is_in_sight(marks[marks.size - 1])
    expect Flyway.homeward(night).marks.last() == marks.first()
  }
}

test "whoever keeps to the way gets to the end of the route, even where it crosses itself" {
  route = Flyway.outward(each(0..3))
  var at = route.marks[0], mark = 0, steps = 0
  while route.marks_left(mark) > 0 and steps < 1000 {
    at += route.way(at, mark, 0)
    mark = route.nearest_mark(at, mark)
    steps += 1
  }

  // Cutting corners saves a little, and skipping a loop would save much more.
  length =
    List.filled_by(route.marks.size - 1, k => (route.marks[k + 1] - route.marks[k]).length()).sum()
  expect length * 0.85 < F32(steps) < length
}

test "on the way home, the mark at the mouth is the first in the cave, and far from the roost" {
  route = Flyway.homeward(each(0..3))
  expect route.marks.find_where(is_cave_mark) == route.mark_at_mouth()
  expect route.marks[route.mark_at_mouth()..].all(is_cave_mark)
  expect route.marks_left(route.mark_at_mouth()) > outer_lap
}
