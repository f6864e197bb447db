import shading { direction, random, vec2 }

fn is_heard(chorus: Vec2, from: Vec2, ground: Land) -> Bool {
  var crickets = Crickets()
  crickets.set_down(:low, chorus)
  not crickets.heard_from(from, ground).is_empty()
}

test "a chorus that's right on the ground is heard from all over the air above it" {
  ground = Land()
  var at = vec2(121, 100)
  while ground.clearance(at + vec2(0, 0.02)) > 0 { at.y += 0.02 }
  for k in 0..100 {
    expect is_heard(at, at + vec2(F32(k % 10) - 5, -4 - F32(k / 10) * 0.7), ground)
  }
}

test "even a tree's trunk blocks a song" {
  ground = Land()
  (x, y) = each((F32(152.5), F32(107)), (179.5, 104))
  for k in 0..20 {
    expect not is_heard(vec2(x + 3, y), vec2(x - 2 - F32(k) / 10, y), ground)
    expect is_heard(vec2(x - 1.5, y), vec2(x - 2 - F32(k) / 10, y), ground)
  }
}

test "a song carries just where a plain walk along the line finds open air" {
  ground = Land()
  var blocked = 0, open = 0
  for k in 0..10_000 {
    at = vec2(70 + random(k * 4) * 135, 65 + random(k * 4 + 1) * 45)
    from = at + direction(random(k * 4 + 2) * 6.3) * (random(k * 4 + 3) * 29.9)
    if ground.clearance(at) <= 0 or ground.clearance(from) <= 0 { continue }
    least = List.filled_by(301, step => ground.clearance(from.mix(at, F32(step) / 300))).min()
      else panic("there are 301")
    if least > 0.05 {
      expect is_heard(at, from, ground)
      open += 1
    } else if least < -0.15 {
      expect not is_heard(at, from, ground)
      blocked += 1
    }
  }

  expect open > 1000 and blocked > 500
}

// The sky is found by spreading out from a corner, with a wall across the mouth.
test "a chorus may sit in all of the open air on this side of the mouth, and nowhere else" {
  ground = Land()
  var sky = Set<(Int, Int)>(), edge: List<(Int, Int)> = [(0, 0)]
  while edge.pop() is some((x, y)) {
    is_open = 0 <= x <= 208 and 0 <= y <= 130 and ground.clearance(vec2(F32(x), F32(y))) > 0
    if not is_open or (x == 73 and 70 < y < 90) or not sky.add((x, y)) { continue }
    edge.extend([(x - 1, y), (x + 1, y), (x, y - 1), (x, y + 1)])
  }

  for x in 0..=95 {
    for y in 0..=130 {
      expect may_sit(vec2(F32(x), F32(y)), ground) == sky.has((x, y))
    }
  }
}
