// Measures a blob: where it is and how much it weighs.
import ./field { Field }
import ./grid { Grid, Point }
import ./lineage { Id }

// A creature as it was at one step.
pub data Creature {
  id: Id,
  step: Int,
  // Its center of mass, with 0 <= x < width and 0 <= y < height.
  center: Point,
  // How many cells it has.
  area: Size,
  // The sum of its cells' values, in all channels and in each.
  mass: F64,
  channel_masses: List<F64>,
}

// The cells have to be in one piece, and to have some mass.
pub fn measure(id: Id, step: Int, field: Field, cells: [Size]) -> Creature {
  grid = field.grid
  bounds = Bounds.around(grid, cells)
  var channel_masses = List.filled(field.channels(), 0.0)
  var mass = 0.0
  var moment_x = 0.0
  var moment_y = 0.0
  for cell in cells {
    (x, y) = bounds.place_of(grid, cell)
    for channel, plane in field.planes {
      value = F64(plane[cell])
      channel_masses[channel] += value
      mass += value
      moment_x += value * F64(x)
      moment_y += value * F64(y)
    }
  }

  center = Point {
    x: (F64(bounds.columns.start) + moment_x / mass).floor_mod(F64(grid.width)),
    y: (F64(bounds.rows.start) + moment_y / mass).floor_mod(F64(grid.height)),
  }

  Creature { id, step, center, area: cells.size, mass, channel_masses }
}

// The smallest rectangle around some cells. It may run over the right and bottom edges.
pub data Bounds { columns: Span, rows: Span }

pub data Span { start: Size, size: Size }

// The cells have to be in one piece.
pub fn Bounds.around(grid: Grid, cells: [Size]) -> Bounds {
  Bounds {
    columns: span_of(cells.map(cell => grid.column_of(cell)), grid.width),
    rows: span_of(cells.map(cell => grid.row_of(cell)), grid.height),
  }
}

// How far a cell is to the right of the top left corner, and below it.
pub fn Bounds.place_of(self, grid: Grid, cell: Size) -> (Size, Size) {
  (
    @columns.offset_of(grid.column_of(cell), grid.width),
    @rows.offset_of(grid.row_of(cell), grid.height),
  )
}

fn Span.offset_of(self, position: Size, length: Int) -> Size {
  if position >= @start { position - @start } else { position + length - @start }
}

// The positions of one piece leave at most one gap in the circle, and the span starts after it.
// With no gap, it starts at 0.
fn span_of(positions: [Size], length: Size) -> Span {
  least = positions.min() else panic("a piece has a cell")
  most = positions.max() else panic("a piece has a cell")
  if least > 0 or most < length - 1 { return Span { start: least, size: most - least + 1 } }

  var is_used = List.filled(length, false)
  for position in positions { is_used[position] = true }
  gap_end = is_used.find_last_where(used => not used) else return Span { start: 0, size: length }
  Span { start: gap_end + 1, size: is_used.count(used => used) }
}
