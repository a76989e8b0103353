// The geometry of a rectangle of cells whose opposite edges are joined.

// Cells are numbered row by row from the top left. x grows to the right and y grows downward.
pub data Grid { width: Int, height: Int } where width >= 1 and height >= 1

// A position in cells. The middle of a cell is at whole numbers.
pub data Point { x: F64, y: F64 }

pub fn Grid.size(self) -> Int { @width * @height }

// The number of the cell at (x, y), which may be any distance beyond an edge.
pub fn Grid.cell_at(self, x: Int, y: Int) -> Size {
  claim result < @size()
  claim result % @width == x.floor_mod(@width) and result / @width == y.floor_mod(@height)

  y.floor_mod(@height) * @width + x.floor_mod(@width)
}

pub fn Grid.column_of(self, cell: Size) -> Size { cell % @width }

pub fn Grid.row_of(self, cell: Size) -> Size { cell / @width }

// Whether two cells are at most `link` columns and `link` rows apart, perhaps across an edge.
pub spec fn Grid.are_near(self, a: Int, b: Int, link: Int) -> Bool {
  opaque
  apart(a % @width, b % @width, @width) <= link and apart(a / @width, b / @width, @height) <= link
}

// The distance between two positions on a circle, the shorter way around.
spec fn apart(a: Int, b: Int, length: Int) -> Int { min((a - b).abs(), length - (a - b).abs()) }

pub proof fn nearness_is_mutual(grid: Grid, link: Int) {
  claim every a: Size {
    every b: Size { grid.are_near(a, b, link) == grid.are_near(b, a, link) }
  }
}

// Replaces the list with the cells that are near this one, itself included. On a narrow grid, some
// may come twice. The caller keeps the list, since this runs for every cell of every creature.
internal fn Grid.list_near(self, cell: Size, link: Size, edit near: List<Size>) {
  require cell < @size()

  claim every other in near { other < @size() and @are_near(cell, other, link) }
  claim every other: Size {
    if other < @size() and @are_near(cell, other, link) { near.has(other) }
  }

  (x, y) = (@column_of(cell), @row_of(cell))
  down = min(link, @height / 2)
  near.clear()
  for row in y - down..y + down + 1 {
    invariant every other: Size {
      if other < @size()
          and is_within(other / @width, y - down, row, @height)
          and apart(x, other % @width, @width) <= link {
        near.has(other)
      }
    }

    @add_stretch(x, wrapped(row, @height), link, edit near)
  }
}

// Like list_near, but it leaves out each stretch that an earlier call listed, and marks the middles
// of the others. So over many cells, the work grows with the link, and not with its square.
internal fn Grid.list_newly_near(
  self,
  cell: Size,
  link: Size,
  edit is_listed: [Bool],
  edit near: List<Size>,
) {
  require cell < @size(), is_listed.size == @size()

  claim every other in near { other < @size() and @are_near(cell, other, link) }
  claim every other: Size {
    if other < @size() and @are_near(cell, other, link) { @was_listed(is_listed, other, link) }
  }

  claim every other: Size {
    if other < @size() and @was_listed(is_listed, other, link) {
      @was_listed(old is_listed, other, link) or near.has(other)
    }
  }

  (x, y) = (@column_of(cell), @row_of(cell))
  down = min(link, @height / 2)
  near.clear()
  for row in y - down..y + down + 1 {
    invariant every passed in 0..@height {
      if is_within(passed, y - down, row, @height) { is_listed[passed * @width + x] }
    }

    middle = wrapped(row, @height) * @width + x
    if not is_listed[middle] {
      is_listed[middle] = true
      @add_stretch(x, wrapped(row, @height), link, edit near)
    }
  }

  // A neighbor is in the stretch around the cell that has its row and this one's column.
  prove every other in 0..@size() {
    if @are_near(cell, other, link) { @was_listed(is_listed, other, link) }
  } by {
    middle = other / @width * @width + x
    prove middle % @width == x and middle / @width == other / @width
  }
}

// Whether a cell is in the stretch around one of the marked cells.
internal spec fn Grid.was_listed(self, is_listed: [Bool], cell: Int, link: Int) -> Bool {
  any middle in 0..is_listed.size {
    is_listed[middle] and @is_in_stretch(cell, middle % @width, middle / @width, link)
  }
}

// A stretch is the cells of row y that are at most `link` columns from x.
spec fn Grid.is_in_stretch(self, cell: Int, x: Int, y: Int, link: Int) -> Bool {
  cell / @width == y and apart(x, cell % @width, @width) <= link
}

fn Grid.add_stretch(self, x: Int, y: Int, link: Size, edit cells: List<Size>) {
  proved require 0 <= x < @width and 0 <= y < @height

  claim every cell: Size {
    cells.has(cell) == ((old cells).has(cell) or @is_in_stretch(cell, x, y, link))
  }

  across = min(link, @width / 2)
  for column in x - across..x + across + 1 {
    invariant every cell: Size {
      cells.has(cell)
        == ((old cells).has(cell)
          or (cell / @width == y and is_within(cell % @width, x - across, column, @width)))
    }

    cells.push(y * @width + wrapped(column, @width))
  }
}

// Whether a position is in from..to, which may run less than one lap off the grid.
spec fn is_within(position: Int, from: Int, to: Int, length: Int) -> Bool {
  from <= position < to or from <= position - length < to or from <= position + length < to
}

// Brings back a position that's less than one lap off the grid, without a division.
fn wrapped(position: Int, length: Int) -> Int {
  if position < 0 {
    position + length
  } else if position >= length {
    position - length
  } else {
    position
  }
}
