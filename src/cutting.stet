// Takes a creature out of a frame, as a stamp.
import ./creature { Bounds }
import ./field { Field }
import ./frame { Frame }
import ./grid { Point }
import ./stamp { Stamp }

// A blob's cells and its fringe: the faint cells, which aren't empty and have no creature, that can
// be reached from it in at most `margin` moves.
pub fn footprint(frame: Frame, blob: Size, margin: Int) -> List<Size> {
  require blob < frame.blobs.members.size

  claim every cell in result {
    cell < frame.blobs.owners.size
      and (frame.blobs.owners[cell] is none or frame.blobs.owners[cell] == blob)
  }

  claim every cell, owner in frame.blobs.owners {
    if owner == blob { result.has(cell) }
  }

  var cells = copy frame.blobs.members[blob]
  var fringe = Set<Size>()
  var done: Size = 0
  var near = List<Size>()
  for _ in 0..margin {
    reached = cells.size
    if done == reached { break }
    for at in done..reached {
      frame.field.grid.list_near(cells[at], 1, edit near)
      for other in near {
        is_faint =
          frame.blobs.owners[other] is none and frame.field.planes.any(plane => plane[other] > 0.0)
        if is_faint and not fringe.has(other) {
          fringe.add(other)
          cells.push(other)
        }
      }
    }

    done = reached
  }

  cells
}

// Copies some cells, without the seam where they cross an edge. The anchor is a
// point among them.
pub fn stamp_of(field: Field, cells: [Size], anchor: Point) -> Stamp {
  grid = field.grid
  bounds = Bounds.around(grid, cells)
  var picture = Field.new(bounds.columns.size, bounds.rows.size, field.channels()) catch _ {
    panic("part of a field is no larger than the field")
  }

  for cell in cells {
    (x, y) = bounds.place_of(grid, cell)
    for channel, plane in field.planes {
      picture.put(channel, y * picture.grid.width + x, plane[cell])
    }
  }

  Stamp {
    picture,
    anchor: Point {
      x: (anchor.x - F64(bounds.columns.start)).floor_mod(F64(grid.width)),
      y: (anchor.y - F64(bounds.rows.start)).floor_mod(F64(grid.height)),
    },
  }
}
