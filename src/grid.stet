// The geometry of a rectangle of cells whose opposite edges are joined.

// Cells are numbered row by row from the top left. x grows to the right and y grows downward.
pub data Grid { width: Int, height: Int } where width >= 1 and height >= 1

// A position in cells. The middle of a cell is at whole numbers.
pub data Point { x: F64, y: F64 }

pub fn Grid.size(self) -> Int { @width * @height }

// The number of the cell at (x, y), which may be any distance beyond an edge.
pub fn Grid.cell_at(self, x: Int, y: Int) -> Size {
  claim result < @size()
  claim result % @width == x.floor_mod(@width) and result / @width == y.floor_mod(@height)

  y.floor_mod(@height) * @width + x.floor_mod(@width)
}

pub fn Grid.column_of(self, cell: Size) -> Size { cell % @width }

pub fn Grid.row_of(self, cell: Size) -> Size { cell / @width }

// Whether two cells are at most `link` columns and `link` rows apart, perhaps across an edge.
pub spec fn Grid.are_near(self, a: Int, b: Int, link: Int) -> Bool {
  opaque
  apart(a % @width, b % @width, @width) <= link and apart(a / @width, b / @width, @height) <= link
}

// The distance between two positions on a circle, the shorter way around.
spec fn apart(a: Int, b: Int, length: Int) -> Int { min((a - b).abs(), length - (a - b).abs()) }

pub proof fn nearness_is_mutual(grid: Grid, link: Int) {
  claim every a: Size {
    every b: Size { grid.are_near(a, b, link) == grid.are_near(b, a, link) }
  }
}

// Replaces the list with the cells that are near this one, itself included. On a narrow grid, some
// may come twice. The caller keeps the list, since this runs for every cell of every creature.
internal fn Grid.list_near(self, cell: Size, link: Size, edit near: List<Size>) {
  require cell < @size()

  claim every other in near { other < @size() and @are_near(cell, other, link) }
  claim every other: Size {
    if other < @size() and @are_near(cell, other, link) { near.has(other) }
  }

  (x, y) = (@column_of(cell), @row_of(cell))
  (across, down) = (min(link, @width / 2), min(link, @height / 2))
  near.clear()
  for row in y - down..y + down + 1 {
    start = wrapped(row, @height) * @width
    for column in x - across..x + across + 1 {
      invariant every other in near { other < @size() and @are_near(cell, other, link) }
      invariant every other: Size {
        if is_within(other / @width, y - down, row, @height)
            and other < @size()
            and is_within(other % @width, x - across, x + across + 1, @width) {
          near.has(other)
        }
      }

      invariant every other: Size {
        if other / @width == wrapped(row, @height)
            and is_within(other % @width, x - across, column, @width) {
          near.has(other)
        }
      }

      near.push(start + wrapped(column, @width))
    }
  }
}

// Whether a position is in from..to, which may run less than one lap off the grid.
spec fn is_within(position: Int, from: Int, to: Int, length: Int) -> Bool {
  from <= position < to or from <= position - length < to or from <= position + length < to
}

// Brings back a position that's less than one lap off the grid, without a division.
fn wrapped(position: Int, length: Int) -> Int {
  if position < 0 {
    position + length
  } else if position >= length {
    position - length
  } else {
    position
  }
}
