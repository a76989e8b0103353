// The geometry of a rectangle of cells whose opposite edges are joined.

// Cells are numbered row by row from the top left. x grows to the right and y grows downward.
pub data Grid { width: Int, height: Int } where width >= 1 and height >= 1

pub fn Grid.size(self) -> Int { @width * @height }

// The number of the cell at (x, y), which may be any distance beyond an edge.
pub fn Grid.cell_at(self, x: Int, y: Int) -> Size {
  claim result < @size()

  y.floor_mod(@height) * @width + x.floor_mod(@width)
}

pub fn Grid.column_of(self, cell: Size) -> Size { cell % @width }

pub fn Grid.row_of(self, cell: Size) -> Size { cell / @width }
