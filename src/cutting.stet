// Takes a creature out of a frame, as a stamp.
part cutting_proofs

import ./blobs { is_one_piece, keeps_neighbors_together }
import ./bounds { Bounds }
import ./field { Field, total_of }
import ./frame { Frame }
import ./grid { Grid, Point }
import ./identity { are_the_changes, passes_on_identities }
import ./lineage { Change, Id, is_one_to_one, overlaps }
import ./stamp { Stamp }

// A blob's cells and its fringe: the cells that aren't empty, and can be reached from it in at most
// `margin` moves. Other blobs are never crossed or taken, unless they're among the `loose` ones.
pub fn footprint(frame: Frame, blob: Size, loose: Set<Size>, margin: Int) -> List<Size> {
  require blob < frame.blobs.members.size, not loose.has(blob)

  claim every cell in result {
    cell < frame.blobs.owners.size
      and (is_free(frame.blobs.owners[cell], loose) or frame.blobs.owners[cell] == blob)
  }

  claim every cell, owner in frame.blobs.owners {
    result.has(cell)
      == (owner == blob
        or (reaches(frame, blob, loose, cell, margin) and not is_blank(frame.field, cell)))
  }

  cells = frame.blobs.members[blob]
  cells + free_cells_near(frame, blob, loose, margin)
    .filter(cell => frame.field.planes.any(plane => plane[cell] > 0.0))
}

// Whether a margin may cross and take a cell that has this owner.
fn is_free(owner: Size?, loose: Set<Size>) -> Bool {
  blob = owner else return true
  loose.has(blob)
}

// Whether the cell is the blob's own, or can be reached from it in at most so many moves. A move is
// to one of the eight cells around, and only to one that has no creature, or a loose one.
pub spec fn reaches(frame: Frame, blob: Int, loose: Set<Size>, cell: Int, moves: Int) -> Bool {
  decreases max(moves, 0)

  owners = frame.blobs.owners
  if not 0 <= cell < owners.size { return false }
  if owners[cell] is some(owner) and not loose.has(owner) { return owner == blob }
  moves > 0 and any from in 0..owners.size {
    frame.field.grid.are_near(from, cell, 1) and reaches(frame, blob, loose, from, moves - 1)
  }
}

spec fn is_blank(field: Field, cell: Int) -> Bool {
  every plane in field.planes { plane.get(cell) == 0.0 }
}

// Spreads outward from the blob, a move at a time, over the free cells.
fn free_cells_near(frame: Frame, blob: Size, loose: Set<Size>, moves: Int) -> List<Size> {
  require blob < frame.blobs.members.size, not loose.has(blob)

  claim every cell in result {
    cell < frame.blobs.owners.size and is_free(frame.blobs.owners[cell], loose)
  }

  claim every cell, owner in frame.blobs.owners {
    if is_free(owner, loose) { result.has(cell) == reaches(frame, blob, loose, cell, moves) }
  }

  spec owners = frame.blobs.owners
  var found = Set<Size>(), front = copy frame.blobs.members[blob], near = List<Size>()
  for made in 0..moves {
    invariant every cell in found { cell < owners.size and is_free(owners[cell], loose) }
    invariant every cell, owner in owners {
      if is_free(owner, loose) { found.has(cell) == reaches(frame, blob, loose, cell, made) }
    }

    invariant every cell in front { reaches(frame, blob, loose, cell, made) }
    invariant every cell in 0..owners.size {
      if reaches(frame, blob, loose, cell, made) {
        front.has(cell) or (made > 0 and reaches(frame, blob, loose, cell, made - 1))
      }
    }

    if front.is_empty() {
      proof reach_has_stopped(frame, blob, loose, made, moves)
      break
    }

    proof reach_grows(frame, blob, loose, made)
    last_front = replace(edit front, [])
    for at, cell in last_front {
      invariant is_spreading(frame, blob, loose, made, found, front)
      invariant every i in 0..at {
        every other, owner in owners {
          if is_free(owner, loose) and frame.field.grid.are_near(last_front[i], other, 1) {
            found.has(other)
          }
        }
      }

      frame.field.grid.list_near(cell, 1, edit near)
      spec found_before = found
      for next, other in near {
        invariant is_spreading(frame, blob, loose, made, found, front)
        invariant every each in found_before { found.has(each) }
        invariant every i in 0..next { not is_free(owners[near[i]], loose) or found.has(near[i]) }

        if is_free(frame.blobs.owners[other], loose) and not found.has(other) {
          found.add(other)
          front.push(other)
        }
      }
    }
  }

  found.keys()
}

// Copies the cells of a blob's footprint, without the seam where they cross an edge. The anchor is
// a point among the blob's own cells.
pub fn stamp_of(frame: Frame, blob: Size, cells: [Size], anchor: Point) -> Stamp {
  field = frame.field
  grid = field.grid

  // The footprint's own widest gap could run through the blob.
  bounds = Bounds.around(grid, frame.blobs.members[blob], frame.link).widened(grid, cells)
  var picture = Field.new(bounds.columns.size, bounds.rows.size, field.channels()) catch _ {
    panic("part of a field is no larger than the field")
  }

  for cell in cells {
    (x, y) = bounds.place_of(grid, cell)
    for channel, plane in field.planes {
      picture.put(channel, y * picture.grid.width + x, plane[cell])
    }
  }

  Stamp {
    picture,
    anchor: Point {
      x: (anchor.x - F64(bounds.columns.start)).floor_mod(F64(grid.width)),
      y: (anchor.y - F64(bounds.rows.start)).floor_mod(F64(grid.height)),
    },
  }
}

// The creature's cells are empty, and every other creature's are as they were.
pub spec fn has_only_lost(before: Frame, id: Id, after: Field) -> Bool {
  after.grid == before.field.grid
    and after.planes.size == before.field.planes.size
    and every channel, plane in after.planes {
      every cell, value in plane {
        if before.blobs.owners[cell] is some(blob) {
          identical(
            value,
            if before.ids[blob] == id { 0.0 } else { before.field.planes[channel][cell] },
          )
        }
      }
    }
}

// A cell is emptied if it's the creature's or its margin reaches it, and is otherwise as it was.
pub spec fn has_lost_reach(
  before: Frame,
  id: Id,
  loose: Set<Size>,
  margin: Int,
  after: Field,
) -> Bool {
  blob = before.ids.find(id) else return false
  after.grid == before.field.grid
    and after.planes.size == before.field.planes.size
    and every channel, plane in after.planes {
      every cell, value in plane {
        was = before.field.planes[channel][cell]
        value == if reaches(before, blob, loose, cell, margin) { 0.0 } else { was }
      }
    }
}

// The creature has gone, and every other cell belongs to the creature that it did.
pub spec fn others_live_on(before: Frame, id: Id, after: Frame) -> Bool {
  (every other: Id {
    after.ids.has(other) == (other != id and before.ids.has(other))
  })
    and every cell in 0..before.blobs.owners.size {
      id_at(after, cell) == if id_at(before, cell) == id { none } else { id_at(before, cell) }
    }
}

spec fn id_at(frame: Frame, cell: Int) -> Id? {
  if frame.blobs.owners.get(cell) is some(some(blob)) { frame.ids[blob] } else { none }
}
