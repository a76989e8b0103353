test "each band reaches its peak midway, and nothing counts from the radius on" {
  profile = each(Profile.smooth, Profile.polynomial, Profile.bell(0.15), Profile.flat)
  ring = Ring { radius: 8.0, peaks: [0.25, 1.0], profile }
  expect ring.is_valid()
  expect [2.0, 6.0, 8.0, 9.0].map(distance => ring.weight(distance)) == [0.25, 1.0, 0.0, 0.0]
}

expect Ring { radius: 1_048_576.0 }.is_valid() and not Ring { radius: 1_048_577.0 }.is_valid()
expect Ring { radius: 4.0 }.weight(0.0) == 0.0
expect Ring { radius: 4.0 }.weight(1.0).is_near(0.2635971381, 1e-9)
expect Ring { radius: 4.0, profile: :polynomial }.weight(1.0) == 81.0 / 256.0
expect Ring { radius: 4.0, profile: :bell(0.25) }.weight(1.0).is_near(0.6065306597, 1e-9)

test "a ring that has no shape isn't valid" {
  ring = each(
    Ring { radius: 0.0 },
    Ring { radius: F64.nan() },
    Ring { radius: 1e30 },
    Ring { radius: 3.0, peaks: [] },
    Ring { radius: 3.0, peaks: [0.0] },
    Ring { radius: 3.0, peaks: [1.0, -1.0] },
    Ring { radius: 3.0, peaks: [F64.infinity()] },
    Ring { radius: 3.0, profile: :bell(0.0) },
  )

  expect not ring.is_valid()
}

test "with a peak for each cell of the radius, a cell has the peak at its own distance" {
  ring = Ring { radius: 22.0, peaks: List.filled_by(22, band => F64(band)), profile: :flat }
  expect ring.weight(15.0) == 15.0
}

test "a cell on the edge between two bands is in the outer one" {
  for radius in 1..=60 {
    for bands in 1..=60 {
      ring = Ring {
        radius: F64(radius),
        peaks: List.filled_by(bands, band => F64(band)),
        profile: :flat,
      }

      for distance in 0..radius {
        expect ring.weight(F64(distance)) == F64(distance * bands / radius)
      }
    }
  }
}
