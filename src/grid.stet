// The geometry of a rectangle of cells whose opposite edges are joined.

// Cells are numbered row by row from the top left. x grows to the right and y grows downward.
pub data Grid { width: Int, height: Int } where width >= 1 and height >= 1

// A position in cells. The middle of a cell is at whole numbers.
pub data Point { x: F64, y: F64 }

pub fn Grid.size(self) -> Int { @width * @height }

// The number of the cell at (x, y), which may be any distance beyond an edge.
pub fn Grid.cell_at(self, x: Int, y: Int) -> Size {
  claim result < @size()

  y.floor_mod(@height) * @width + x.floor_mod(@width)
}

pub fn Grid.column_of(self, cell: Size) -> Size { cell % @width }

pub fn Grid.row_of(self, cell: Size) -> Size { cell / @width }

// Whether two cells are the same, or meet at a side or a corner, perhaps across an edge.
pub spec fn Grid.touches(self, a: Int, b: Int) -> Bool {
  opaque
  are_close(a % @width, b % @width, @width) and are_close(a / @width, b / @width, @height)
}

pub proof fn touching_is_mutual(grid: Grid) {
  claim every a: Size {
    every b: Size { grid.touches(a, b) == grid.touches(b, a) }
  }
}

spec fn are_close(a: Int, b: Int, length: Int) -> Bool {
  -1 <= a - b <= 1 or a - b == length - 1 or b - a == length - 1
}

// The cell and the eight around it. On a narrow grid, some of those are the same.
pub fn Grid.around(self, cell: Size) -> [Int; 9] {
  require cell < @size()

  claim every other in result { 0 <= other < @size() and @touches(cell, other) }
  claim every other in 0..@size() {
    if @touches(cell, other) { result.has(other) }
  }

  x = @column_of(cell)
  y = @row_of(cell)
  left = if x == 0 { @width - 1 } else { x - 1 }
  right = if x == @width - 1 { 0 } else { x + 1 }
  above = @width * (if y == 0 { @height - 1 } else { y - 1 })
  level = @width * y
  below = @width * (if y == @height - 1 { 0 } else { y + 1 })
  [
    above + left,
    above + x,
    above + right,
    level + left,
    level + x,
    level + right,
    below + left,
    below + x,
    below + right,
  ]
}
