// The values of the cells, in one or more channels.
import ./grid { Grid }
import ./problem { Problem }

// This is more than any machine can hold. It turns an absurd size into a failure.
pub const max_values = 1 << 40

pub spec fn is_shade(value: F32) -> Bool { 0.0 <= value <= 1.0 }

// Each channel has one plane, with a value for each cell in the grid's order.
pub type Field { pub readonly grid: Grid, pub readonly planes: List<List<F32>> }
  claim @planes.size >= 1
  claim every plane in @planes { plane.size == @grid.size() }
  // Cell values always stay within their range. A NaN would fail this too.
  claim every plane in @planes {
    every value in plane { is_shade(value) }
  }

// Makes an empty field.
pub fn Field.new(width: Int, height: Int, channels: Int = 1) -> Field fails Problem {
  if width < 1 or height < 1 or channels < 1 { fail :bad_size }
  if width > max_values / height / channels { fail :bad_size }
  Field.empty(Grid { width, height }, channels)
}

fn Field.empty(grid: Grid, channels: Size) -> Field {
  require channels >= 1

  Field { grid, planes: List.filled(channels, List.filled(grid.size(), F32(0))) }
}

// Makes a field from a picture for each channel. A picture is a list of rows, from the top down.
pub fn Field.from_rows(pictures: [List<List<F32>>]) -> Field fails Problem {
  first = pictures.first() else fail :bad_size
  top = first.first() else fail :bad_size
  var field = Field.new(top.size, first.size, pictures.size)
  for channel, rows in pictures {
    if rows.size != first.size or rows.any(row => row.size != top.size) { fail :ragged_rows }
    for y, row in rows {
      for x, value in row { field.set(x, y, value, channel) }
    }
  }

  field
}

pub fn Field.channels(self) -> Size { @planes.size }

// Coordinates wrap, so (-1, -1) is the bottom right cell.
pub fn Field.get(self, x: Int, y: Int, channel: Int = 0) -> F32 fails Problem {
  claim succeeds == (0 <= channel < @planes.size)
  claim if succeeds {
    0.0 <= result <= 1.0 and result == @planes[channel][@grid.cell_at(x, y)]
  }

  plane = @planes.get(channel) else fail :no_such_channel(channel)
  plane[@grid.cell_at(x, y)]
}

pub fn Field.set(edit self, x: Int, y: Int, value: F32, channel: Int = 0) fails Problem {
  claim succeeds == (0 <= channel < old @planes.size and is_shade(value))
  claim if fails { identical(self, old self) }
  claim @grid == old @grid and @planes.size == old @planes.size
  claim if succeeds {
    every each, plane in @planes {
      every cell, now in plane {
        now
          == if each == channel and cell == @grid.cell_at(x, y) {
            value
          } else {
            (old @planes)[each][cell]
          }
      }
    }
  }

  if not 0 <= channel < @planes.size { fail :no_such_channel(channel) }
  if not 0.0 <= value <= 1.0 { fail :bad_value(value) }
  @planes[channel][@grid.cell_at(x, y)] = value
}

internal fn Field.put(edit self, channel: Size, cell: Size, value: F32) {
  proved require is_shade(value)

  @planes[channel][cell] = value
}

// Whether a field of the same shape has the same values in this cell.
internal fn Field.agrees_at(self, cell: Size, other: Field) -> Bool {
  claim result == have_same_values(self, other, cell)

  for channel, plane in @planes {
    if plane[cell] != other.planes[channel][cell] { return false }
  }

  true
}

pub spec fn have_same_values(field: Field, other: Field, cell: Int) -> Bool {
  every channel, plane in field.planes {
    other.planes.get(channel) is some(theirs) and theirs.get(cell) == plane.get(cell)
  }
}

// Empties these cells, in every channel.
internal fn Field.erase(edit self, cells: [Size]) {
  claim @grid == old @grid and @planes.size == old @planes.size
  claim every channel, plane in @planes {
    every cell, value in plane {
      identical(value, if cells.has(cell) { 0.0 } else { (old @planes)[channel][cell] })
    }
  }

  for edit plane in @planes {
    for cell in cells { plane[cell] = 0.0 }
  }
}

// Adds an amount to each cell of a row. A cell stops at empty or full.
internal fn Field.add_to_row(edit self, channel: Size, y: Size, amounts: [F64]) {
  require amounts.size == @grid.width

  start = y * @grid.width
  edit plane = @planes[channel]
  for x, amount in amounts { plane[start + x] = nearest_shade(plane[start + x] + amount) }
}

pub fn nearest_shade(value: F64) -> F32 {
  claim is_shade(result)

  rounded = F32(value)
  if rounded >= 1.0 { 1.0 } else if rounded > 0.0 { rounded } else { 0.0 }
}

// Each cell's channels added up, in the grid's order. The threshold is compared with these.
pub fn Field.totals(self) -> List<F32> {
  claim result.size == @grid.size()
  claim every cell, total in result { identical(total, total_of(@planes, cell, @planes.size)) }

  var totals = copy @planes[0]
  for added, plane in @planes[1..] {
    invariant every cell, total in totals { identical(total, total_of(@planes, cell, added + 1)) }

    for cell, value in plane { totals[cell] += value }
  }

  totals
}

// A cell's first channels, added up in order.
pub spec fn total_of(planes: [List<F32>], cell: Int, channels: Int) -> F32 {
  decreases max(channels, 0)

  plane = planes.get(channels - 1) else return 0.0
  value = plane.get(cell) else return 0.0
  if channels == 1 { value } else { total_of(planes, cell, channels - 1) + value }
}

// The sum of every value in every channel.
pub fn Field.mass(self) -> F64 {
  var mass = 0.0
  for plane in @planes {
    for value in plane { mass += value }
  }

  mass
}
