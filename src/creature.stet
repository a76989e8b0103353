// Measures a blob: where it is and how much it weighs.
import ./field { Field }
import ./grid { Grid, Point }
import ./lineage { Id }

// A creature as it was at one step.
pub data Creature {
  id: Id,
  step: Int,
  // Its center of mass, with 0 <= x < width and 0 <= y < height.
  center: Point,
  // How many cells it has.
  area: Size,
  // The sum of its cells' values, in all channels and in each.
  mass: F64,
  channel_masses: List<F64>,
}

// The cells have to have some mass.
pub fn measure(id: Id, step: Int, field: Field, cells: [Size]) -> Creature {
  grid = field.grid
  bounds = Bounds.around(grid, cells)
  var channel_masses = List.filled(field.channels(), 0.0)
  var mass = 0.0
  var moment_x = 0.0
  var moment_y = 0.0
  for cell in cells {
    (x, y) = bounds.place_of(grid, cell)
    for channel, plane in field.planes {
      value = F64(plane[cell])
      channel_masses[channel] += value
      mass += value
      moment_x += value * F64(x)
      moment_y += value * F64(y)
    }
  }

  center = Point {
    x: (F64(bounds.columns.start) + moment_x / mass).floor_mod(F64(grid.width)),
    y: (F64(bounds.rows.start) + moment_y / mass).floor_mod(F64(grid.height)),
  }

  Creature { id, step, center, area: cells.size, mass, channel_masses }
}

// A rectangle of cells. It may run over the right and bottom edges.
pub data Bounds { columns: Span, rows: Span }

pub data Span { start: Size, size: Size }

// The smallest rectangle around some cells.
pub fn Bounds.around(grid: Grid, cells: [Size]) -> Bounds {
  Bounds {
    columns: span_of(cells.map(cell => grid.column_of(cell)), grid.width),
    rows: span_of(cells.map(cell => grid.row_of(cell)), grid.height),
  }
}

// Widens the rectangle to take in more cells, each on the side that it's nearer to. So even if they
// reach all the way around the grid, what it held before is still in one piece.
pub fn Bounds.widened(self, grid: Grid, cells: [Size]) -> Bounds {
  Bounds {
    columns: @columns.widened(cells.map(cell => grid.column_of(cell)), grid.width),
    rows: @rows.widened(cells.map(cell => grid.row_of(cell)), grid.height),
  }
}

fn Span.widened(self, positions: [Size], length: Int) -> Span {
  var before = 0, after = 0
  for position in positions {
    offset = @offset_of(position, length)
    (past_end, before_start) = (offset - @size + 1, length - offset)
    if past_end <= before_start {
      after = max(after, past_end)
    } else {
      before = max(before, before_start)
    }
  }

  Span { start: (@start - before).floor_mod(length), size: before + @size + after }
}

// How far a cell is to the right of the top left corner, and below it.
pub fn Bounds.place_of(self, grid: Grid, cell: Size) -> (Size, Size) {
  (
    @columns.offset_of(grid.column_of(cell), grid.width),
    @rows.offset_of(grid.row_of(cell), grid.height),
  )
}

fn Span.offset_of(self, position: Size, length: Int) -> Size {
  if position >= @start { position - @start } else { position + length - @start }
}

// Leaves out the widest gap in the circle of positions. With no gap, the span starts at 0.
fn span_of(positions: [Size], length: Size) -> Span {
  least = positions.min() else panic("there's at least one cell")
  most = positions.max() else panic("there's at least one cell")
  var best = Span { start: least, size: most - least + 1 }

  // Then the gap across the edge is wider than any other could be.
  if best.size <= length / 2 { return best }

  var is_used = List.filled(length, false), previous = least
  for position in positions { is_used[position] = true }
  for position in least + 1..=most {
    if not is_used[position] { continue }
    size = length - (position - previous - 1)
    if size < best.size { best = Span { start: position, size } }
    previous = position
  }

  best
}
