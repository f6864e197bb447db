test "a second of frames is 60 ticks, at any rate from 15 frames a second up" {
  rate = each(15, 30, 60, 144)
  var pacer = Pacer()
  expect List.filled_by(rate, _ => pacer.ticks_for(1.0 / F64(rate))).sum() == 60
}

test "jitter skips no tick, and a long gap is worth only four" {
  var pacer = Pacer()
  expect [0.015, 0.018, 0.017, 90.0, 0.017].map(seconds => pacer.ticks_for(seconds))
    == [1, 1, 1, 4, 1]
}
