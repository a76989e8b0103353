test "a curve with a center is 1 there, and -1 far from it" {
  curve = each(Growth.bell(0.3, 0.02), Growth.hump(0.3, 0.02), Growth.window(0.3, 0.02))
  expect curve.is_valid()
  expect curve.rate(0.3) == 1.0 and curve.rate(0.0) == -1.0 and curve.rate(1.0) == -1.0
}

expect Growth.bell(0.5, 0.125).rate(0.625).is_near(0.2130613194, 1e-9)
expect Growth.hump(0.5, 0.125).rate(0.3125) == 2.0 * 81.0 / 256.0 - 1.0
expect Growth.window(0.5, 0.125).rate(0.625) == 1.0
expect Growth.window(0.5, 0.125).rate(0.626) == -1.0

test "the bell's shortcut doesn't change its height" {
  for step in 0..=1000 {
    sensed = F64(step) / 1000.0
    away = (sensed - 0.5) / 0.02
    expect Growth.bell(0.5, 0.02).rate(sensed) == 2.0 * (-0.5 * away * away).exp() - 1.0
  }
}

test "points are joined by straight lines, and level at the ends" {
  curve = Growth.points([(0.25, -1.0), (0.5, 1.0), (0.75, 0.0)])
  expect curve.is_valid()
  expect [0.0, 0.25, 0.375, 0.5, 0.625, 1.0].map(x => curve.rate(x))
    == [-1.0, -1.0, 0.0, 1.0, 0.5, 0.0]
}

expect Growth.points([(0.0, -1.0), (1.0, 1.0)]).is_valid()

test "a curve that has no shape isn't valid" {
  curve = each(
    Growth.bell(0.3, 0.0),
    Growth.hump(F64.nan(), 0.1),
    Growth.window(0.3, F64.infinity()),
    Growth.points([]),
    Growth.points([(0.5, 0.0), (0.5, 1.0)]),
    Growth.points([(0.5, 0.0), (0.25, 1.0)]),
    Growth.points([(0.5, 2.0)]),
    Growth.points([(F64.nan(), 0.0)]),
  )

  expect not curve.is_valid()
}

test "a valid curve stays from -1 to 1, however extreme its numbers" (curve: Growth, level: u8) {
  if curve.is_valid() { expect -1.0 <= curve.rate(F64(level) / 255.0) <= 1.0 }
}
