// Lifts a creature and its margin out of a frame, as a stamp, for a cut, a copy or a steering.
part cutting_proofs

import ./blobs { is_one_piece, keeps_neighbors_together }
import ./bounds { Bounds }
import ./field { Field, total_of }
import ./frame { Frame }
import ./grid { Grid, Point }
import ./identity { are_the_changes, passes_on_identities }
import ./lineage { Change, Id, is_one_to_one, overlaps }
import ./selection { Selection }
import ./stamp { Stamp }

// Whose cells a margin never crosses or takes. A cut's stops at every other creature. A steering's
// stops only at the other animals, which are the selected blobs, and so it takes specks.
pub type Barrier = creatures | animals(read Selection)

// The cells that are at most `width` moves from a blob. A move is to one of the eight cells around,
// and never onto the barrier.
pub data Margin { frame: read Frame, blob: Size, width: Int, barrier: Barrier }

// A stamp, and the frame's cells that it was copied from.
pub data Cutout { stamp: Stamp, cells: List<Size> }

// The blob's cells and the margin's, as a stamp. The anchor is a point among the blob's own cells.
pub fn Margin.cutout(self, anchor: Point) -> Cutout {
  cells = @footprint()
  Cutout { stamp: stamp_of(@frame, @blob, cells, anchor), cells }
}

fn Margin.footprint(self) -> List<Size> {
  require @blob < @frame.blobs.members.size

  claim every cell in result { cell < @frame.blobs.owners.size }
  claim every cell in 0..@frame.blobs.owners.size { result.has(cell) == @takes(cell) }

  cells = @frame.blobs.members[@blob]
  cells + @free_cells().filter(cell => @frame.field.planes.any(plane => plane[cell] > 0.0))
}

// Whether the margin may spread to a cell that has this owner.
fn Margin.is_free(self, owner: Size?) -> Bool {
  blob = owner else return true
  @barrier is :animals(heavy) and blob != @blob and heavy.leaves_out(blob)
}

// Whether the cell is the blob's own, or is one of the margin's that isn't empty.
spec fn Margin.takes(self, cell: Int) -> Bool {
  (@frame.blobs.owners.get(cell) is some(some(owner)) and owner == @blob)
    or (@reaches(cell, @width) and not is_blank(@frame.field, cell))
}

// Whether the cell is the blob's own, or can be reached from it in at most so many moves. This
// doesn't call `is_free`, since a slip there would then change the claims too.
spec fn Margin.reaches(self, cell: Int, moves: Int) -> Bool {
  decreases max(moves, 0)

  owners = @frame.blobs.owners
  if not 0 <= cell < owners.size { return false }
  if owners[cell] is some(owner) {
    if owner == @blob { return true }
    is_speck = @barrier is :animals(heavy) and heavy.places.get(owner) is some(none)
    if not is_speck { return false }
  }

  moves > 0 and any from in 0..owners.size {
    @frame.field.grid.are_near(from, cell, 1) and @reaches(from, moves - 1)
  }
}

spec fn is_blank(field: Field, cell: Int) -> Bool {
  every plane in field.planes { plane.get(cell) == 0.0 }
}

// Spreads outward from the blob, a move at a time, over the free cells.
fn Margin.free_cells(self) -> List<Size> {
  require @blob < @frame.blobs.members.size

  claim every cell in result {
    cell < @frame.blobs.owners.size and @is_free(@frame.blobs.owners[cell])
  }

  claim every cell, owner in @frame.blobs.owners {
    if @is_free(owner) { result.has(cell) == @reaches(cell, @width) }
  }

  spec owners = @frame.blobs.owners
  var found = Set<Size>(), front = copy @frame.blobs.members[@blob], near = List<Size>()
  for made in 0..@width {
    invariant every cell in found { cell < owners.size and @is_free(owners[cell]) }
    invariant every cell, owner in owners {
      if @is_free(owner) { found.has(cell) == @reaches(cell, made) }
    }

    invariant every cell in front { @reaches(cell, made) }
    invariant every cell in 0..owners.size {
      if @reaches(cell, made) { front.has(cell) or (made > 0 and @reaches(cell, made - 1)) }
    }

    if front.is_empty() {
      proof reach_has_stopped(self, made, @width)
      break
    }

    proof reach_grows(self, made)
    last_front = replace(edit front, [])
    for at, cell in last_front {
      invariant @is_spreading(made, found, front)
      invariant every i in 0..at {
        every other, owner in owners {
          if @is_free(owner) and @frame.field.grid.are_near(last_front[i], other, 1) {
            found.has(other)
          }
        }
      }

      @frame.field.grid.list_near(cell, 1, edit near)
      spec found_before = found
      for next, other in near {
        invariant @is_spreading(made, found, front)
        invariant every each in found_before { found.has(each) }
        invariant every i in 0..next { not @is_free(owners[near[i]]) or found.has(near[i]) }

        if @is_free(@frame.blobs.owners[other]) and not found.has(other) {
          found.add(other)
          front.push(other)
        }
      }
    }
  }

  found.keys()
}

// Copies the cells of a blob's footprint, without the seam where they cross an edge.
fn stamp_of(frame: Frame, blob: Size, cells: [Size], anchor: Point) -> Stamp {
  field = frame.field
  grid = field.grid

  // The footprint's own widest gap could run through the blob.
  bounds = Bounds.around(grid, frame.blobs.members[blob], frame.link).widened(grid, cells)
  var picture = Field.new(bounds.columns.size, bounds.rows.size, field.channels()) catch _ {
    panic("part of a field is no larger than the field")
  }

  for cell in cells {
    (x, y) = bounds.place_of(grid, cell)
    for channel, plane in field.planes {
      picture.put(channel, y * picture.grid.width + x, plane[cell])
    }
  }

  Stamp {
    picture,
    anchor: Point {
      x: (anchor.x - F64(bounds.columns.start)).floor_mod(F64(grid.width)),
      y: (anchor.y - F64(bounds.rows.start)).floor_mod(F64(grid.height)),
    },
  }
}

// A cell is emptied if it's the creature's or its margin takes it, and is otherwise as it was.
pub spec fn has_lost_reach(
  before: Frame,
  id: Id,
  width: Int,
  barrier: Barrier,
  after: Field,
) -> Bool {
  blob = before.ids.find(id) else return false
  margin = Margin { frame: before, blob, width, barrier }
  after.grid == before.field.grid
    and after.planes.size == before.field.planes.size
    and every channel, plane in after.planes {
      every cell, value in plane {
        identical(value, if margin.takes(cell) { 0.0 } else { before.field.planes[channel][cell] })
      }
    }
}

// The creature has gone, and every other cell belongs to the creature that it did.
pub spec fn others_live_on(before: Frame, id: Id, after: Frame) -> Bool {
  (every other: Id {
    after.ids.has(other) == (other != id and before.ids.has(other))
  })
    and every cell in 0..before.blobs.owners.size {
      id_at(after, cell) == if id_at(before, cell) == id { none } else { id_at(before, cell) }
    }
}

spec fn id_at(frame: Frame, cell: Int) -> Id? {
  if frame.blobs.owners.get(cell) is some(some(blob)) { frame.ids[blob] } else { none }
}
