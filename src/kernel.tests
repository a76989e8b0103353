import random
import ./ring { Profile }

// The weighted mean, straight from its definition.
fn plainly_sensed(ring: Ring, grid: Grid, plane: [F32], x: Int, y: Int) -> F64 {
  var sum = 0.0, total = 0.0
  for dy in -7..=7 {
    for dx in -7..=7 {
      weight = ring.weight(F64(dx).hypot(F64(dy)))
      sum += weight
        * plane[(y + dy).floor_mod(grid.height) * grid.width + (x + dx).floor_mod(grid.width)]
      total += weight
    }
  }

  sum / total
}

test "a cell senses the weighted mean, even where the ring is wider than the grid" (seed: u32) {
  var rng = random.new(seed)
  grid = Grid { width: rng.choice([1, 2, 5, 31, 32, 33, 70]) else 1, height: 1 + rng.below(6) }
  ring = Ring {
    radius: 1.5 + 6.0 * rng.float(),
    peaks: List.filled_by(1 + rng.below(3), _ => 0.1 + rng.float()),
    profile: rng.choice([Profile.smooth, :polynomial, :bell(0.15), :flat]) else :flat,
  }

  blank_rows = rng.below(grid.height)
  plane = List.filled_by(grid.size(), cell => {
    F32(if cell < blank_rows * grid.width { 0.0 } else { rng.float() })
  })

  kernel = Kernel.of(ring) else panic("the ring reaches a cell")
  source = kernel.pad(grid, plane)
  for y in 0..grid.height {
    row = kernel.sense_row(source, y)
    expect row.size == grid.width
    for x, sensed in row {
      expect F64(sensed).is_near(plainly_sensed(ring, grid, plane, x, y), 1e-5)
    }
  }
}

test "huge peaks weigh the same as small ones" {
  huge = Kernel.of(Ring { radius: 5.0, peaks: [F64.max_value()], profile: :flat })
  expect huge == Kernel.of(Ring { radius: 5.0, profile: :flat })
}

// This ring only reaches its own cell, where a smooth profile is 0.
expect Kernel.of(Ring { radius: 1.0 }) is none
expect Kernel.of(Ring { radius: -1.0 }) is none
