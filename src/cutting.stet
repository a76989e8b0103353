// Takes a creature out of a frame, as a stamp.
import ./creature { Bounds }
import ./field { Field }
import ./frame { Frame }
import ./grid { Point }
import ./stamp { Stamp }

// A blob's cells and its fringe: the faint cells, which aren't empty and have no creature, that can
// be reached from it in at most `margin` moves without crossing another creature.
pub fn footprint(frame: Frame, blob: Size, margin: Int) -> List<Size> {
  require blob < frame.blobs.members.size

  claim every cell in result {
    cell < frame.blobs.owners.size
      and (frame.blobs.owners[cell] is none or frame.blobs.owners[cell] == blob)
  }

  claim every cell, owner in frame.blobs.owners {
    if owner == blob { result.has(cell) }
  }

  cells = frame.blobs.members[blob]
  cells + free_cells_near(frame, cells, margin)
    .filter(cell => frame.field.planes.any(plane => plane[cell] > 0.0))
}

// Spreads outward from the cells, a move at a time, over those that have no creature.
fn free_cells_near(frame: Frame, cells: [Size], moves: Int) -> List<Size> {
  claim every cell in result {
    cell < frame.blobs.owners.size and frame.blobs.owners[cell] is none
  }

  var found = Set<Size>(), front = copy cells, near = List<Size>()
  for _ in 0..moves {
    if front.is_empty() { break }
    for cell in replace(edit front, []) {
      frame.field.grid.list_near(cell, 1, edit near)
      for other in near {
        if frame.blobs.owners[other] is none and not found.has(other) {
          found.add(other)
          front.push(other)
        }
      }
    }
  }

  found.keys()
}

// Copies the cells of a footprint, without the seam where they cross an edge. The body is those
// that are the creature's own, and the anchor is a point among them.
pub fn stamp_of(field: Field, cells: [Size], body: [Size], anchor: Point) -> Stamp {
  grid = field.grid

  // The footprint's own widest gap could run through the body.
  bounds = Bounds.around(grid, body).widened(grid, cells)
  var picture = Field.new(bounds.columns.size, bounds.rows.size, field.channels()) catch _ {
    panic("part of a field is no larger than the field")
  }

  for cell in cells {
    (x, y) = bounds.place_of(grid, cell)
    for channel, plane in field.planes {
      picture.put(channel, y * picture.grid.width + x, plane[cell])
    }
  }

  Stamp {
    picture,
    anchor: Point {
      x: (anchor.x - F64(bounds.columns.start)).floor_mod(F64(grid.width)),
      y: (anchor.y - F64(bounds.rows.start)).floor_mod(F64(grid.height)),
    },
  }
}
