// Measures a blob: where it is and how much it weighs.
import ./bounds { Bounds }
import ./field { Field }
import ./grid { Grid, Point }
import ./lineage { Id }

// A creature as it was at one step.
pub data Creature {
  id: Id,
  step: Int,
  // Its center of mass, with 0 <= x < width and 0 <= y < height.
  center: Point,
  // How many cells it has.
  area: Size,
  // The sum of its cells' values, in all channels and in each.
  mass: F64,
  channel_masses: List<F64>,
}

// The cells have to be one blob at this link distance, and to have some mass.
pub fn measure(id: Id, step: Int, field: Field, cells: [Size], link: Size) -> Creature {
  grid = field.grid
  bounds = Bounds.around(grid, cells, link)
  var channel_masses = List.filled(field.channels(), 0.0)
  var mass = 0.0
  var moment_x = 0.0
  var moment_y = 0.0
  for cell in cells {
    (x, y) = bounds.place_of(grid, cell)
    for channel, plane in field.planes {
      value = F64(plane[cell])
      channel_masses[channel] += value
      mass += value
      moment_x += value * F64(x)
      moment_y += value * F64(y)
    }
  }

  center = Point {
    x: (F64(bounds.columns.start) + moment_x / mass).floor_mod(F64(grid.width)),
    y: (F64(bounds.rows.start) + moment_y / mass).floor_mod(F64(grid.height)),
  }

  Creature { id, step, center, area: cells.size, mass, channel_masses }
}
