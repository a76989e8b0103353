// Separates the cells that are above a threshold into blobs of cells that touch.
import ./field { Field }
import ./grid { Grid }

// Blobs are numbered in the order of their first cells. `owners` has each cell's blob, if it has
// one, and `members` has each blob's cells.
pub data Blobs { owners: List<Size?>, members: List<List<Size>> }

pub fn find(field: Field, threshold: F32) -> Blobs {
  separate(field.grid, field.totals().map(total => total > threshold))
}

fn separate(grid: Grid, is_solid: [Bool]) -> Blobs {
  require is_solid.size == grid.size()

  var owners = List<Size?>.filled(is_solid.size, none), members = List<List<Size>>()
  for cell in 0..is_solid.size {
    if is_solid[cell] and owners[cell] is none {
      members.push(flood(grid, is_solid, edit owners, cell, members.size))
    }
  }

  Blobs { owners, members }
}

// Gives the blob every solid cell that can be reached from the start, and returns those cells.
fn flood(
  grid: Grid,
  is_solid: [Bool],
  edit owners: [Size?],
  start: Size,
  blob: Size,
) -> List<Size> {
  owners[start] = blob
  var cells: List<Size> = [start], done: Size = 0
  while done < cells.size {
    for other in grid.around(cells[done]) {
      if is_solid[other] and owners[other] is none {
        owners[other] = blob
        cells.push(other)
      }
    }

    done += 1
  }

  cells
}
