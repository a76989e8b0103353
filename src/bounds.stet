// Finds the rectangle that holds a blob in one piece, on a grid whose edges are joined.
import ./grid { Grid }

// A rectangle of cells. It may run over the right and bottom edges.
pub data Bounds { columns: Span, rows: Span }

pub data Span { start: Size, size: Size }

// The rectangle that holds a blob in one piece. For one that reaches all the way around the grid,
// there's none, so it's the smallest that holds its cells.
pub fn Bounds.around(grid: Grid, cells: [Size], link: Size) -> Bounds {
  xs = Axis { length: grid.width, positions: cells.map(cell => grid.column_of(cell)) }
  ys = Axis { length: grid.height, positions: cells.map(cell => grid.row_of(cell)) }
  Bounds { columns: span_of(xs, ys, link), rows: span_of(ys, xs, link) }
}

// Widens the rectangle to take in more cells, each on the side that it's nearer to. So even if they
// reach all the way around the grid, what it held before is still in one piece.
pub fn Bounds.widened(self, grid: Grid, cells: [Size]) -> Bounds {
  Bounds {
    columns: @columns.widened(cells.map(cell => grid.column_of(cell)), grid.width),
    rows: @rows.widened(cells.map(cell => grid.row_of(cell)), grid.height),
  }
}

fn Span.widened(self, positions: [Size], length: Int) -> Span {
  var before = 0, after = 0
  for position in positions {
    offset = @offset_of(position, length)
    (past_end, before_start) = (offset - @size + 1, length - offset)
    if past_end <= before_start {
      after = max(after, past_end)
    } else {
      before = max(before, before_start)
    }
  }

  Span { start: (@start - before).floor_mod(length), size: before + @size + after }
}

// How far a cell is to the right of the top left corner, and below it.
pub fn Bounds.place_of(self, grid: Grid, cell: Size) -> (Size, Size) {
  (
    @columns.offset_of(grid.column_of(cell), grid.width),
    @rows.offset_of(grid.row_of(cell), grid.height),
  )
}

fn Span.offset_of(self, position: Size, length: Int) -> Size {
  if position >= @start { position - @start } else { position + length - @start }
}

// Where each of a blob's cells is, in one of the grid's two directions.
type Axis { length: Size, positions: List<Size> }

fn span_of(along: Axis, across: Axis, link: Size) -> Span {
  tightest = tightest_span(along.positions, along.length)

  // No link can bridge a gap this wide. A narrower one may be inside the blob.
  if along.length - tightest.size >= link { return tightest }
  unbroken_span(along, across, link) else tightest
}

// Leaves out the gap that no link bridges, if there is one. A second would part the blob in two.
fn unbroken_span(along: Axis, across: Axis, link: Size) -> Span? {
  length = along.length
  var lines = List.filled(length, List<Size>())
  for at, position in along.positions { lines[position].push(across.positions[at]) }
  for edit line in lines { line.sort() }

  // Whether a link passes between each line and the one before it.
  var is_bridged = List.filled(length, false)
  for from, line in lines {
    if line.is_empty() { continue }
    var hop = min(link, length)
    while hop > 0 and not are_linked(line, lines[(from + hop) % length], across.length, link) {
      hop -= 1
    }

    for to in from + 1..=from + hop { is_bridged[to % length] = true }
  }

  for start, line in lines {
    if not line.is_empty() and not is_bridged[start] {
      return Span { start, size: is_bridged.count(bridged => bridged) + 1 }
    }
  }

  none
}

// Whether two sorted lists of positions on a circle come within the link distance of each other.
fn are_linked(line: [Size], other: [Size], length: Size, link: Size) -> Bool {
  not other.is_empty() and line.any(position => {
    from = (position - link).floor_mod(length)
    next = other.get(other.partition_point(each => each < from)) else other[0] + length
    next - from <= 2 * link
  })
}

// Leaves out the widest gap in the circle of positions. With no gap, the span starts at 0.
fn tightest_span(positions: [Size], length: Size) -> Span {
  least = positions.min() else panic("there's at least one cell")
  most = positions.max() else panic("there's at least one cell")
  var best = Span { start: least, size: most - least + 1 }

  // Then the gap across the edge is wider than any other could be.
  if best.size <= length / 2 { return best }

  var is_used = List.filled(length, false), previous = least
  for position in positions { is_used[position] = true }
  for position in least + 1..=most {
    if not is_used[position] { continue }
    size = length - (position - previous - 1)
    if size < best.size { best = Span { start: position, size } }
    previous = position
  }

  best
}
