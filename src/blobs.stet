// Separates the cells that are above a threshold into blobs. Two cells are neighbors if they're
// within the link distance, and a blob is all that can be reached from neighbor to neighbor.
import ./field { Field }
import ./grid { Grid, nearness_is_mutual }
import ./lists { all_differ }

// Blobs are numbered in the order of their first cells. `owners` has each cell's blob, if it has
// one, and `members` has each blob's cells.
pub data Blobs { owners: List<Size?>, members: List<List<Size>> }

pub fn find(field: Field, threshold: F32, link: Size) -> Blobs {
  claim result.owners.size == field.grid.size()

  // A cell has a blob exactly if it's above the threshold.
  claim every cell, total in field.totals() {
    (result.owners[cell] is not none) == (total > threshold)
  }

  claim lists_match(result.owners, result.members)
  claim keeps_neighbors_together(field.grid, link, result.owners)
  claim every cells in result.members { is_one_piece(field.grid, link, cells) }

  separate(field.grid, link, field.totals().map(total => total > threshold))
}

// Each cell is listed by its owner, and by no other blob.
pub spec fn lists_match(owners: [Size?], members: [List<Size>]) -> Bool {
  (every cell, owner in owners {
    if owner is some(blob) { blob < members.size and members[blob].has(cell) }
  })
    and every blob, cells in members {
      every cell in cells { cell < owners.size and owners[cell] == blob }
    }
}

// Neighbors never belong to different blobs.
pub spec fn keeps_neighbors_together(grid: Grid, link: Size, owners: [Size?]) -> Bool {
  every a in 0..owners.size {
    every b in 0..owners.size {
      if grid.are_near(a, b, link) and owners[a] is not none and owners[b] is not none {
        owners[a] == owners[b]
      }
    }
  }
}

// There's a first cell, and each later one is new and is a neighbor of an earlier one.
pub spec fn is_one_piece(grid: Grid, link: Size, cells: [Size]) -> Bool {
  cells.size > 0
    and (every i in 1..cells.size {
      any j in 0..i { grid.are_near(cells[j], cells[i], link) }
    })
    and all_differ(cells)
}

fn separate(grid: Grid, link: Size, is_solid: [Bool]) -> Blobs {
  require is_solid.size == grid.size()

  claim result.owners.size == is_solid.size
  claim every cell, owner in result.owners { (owner is not none) == is_solid[cell] }
  claim lists_match(result.owners, result.members)
  claim keeps_neighbors_together(grid, link, result.owners)
  claim every cells in result.members { is_one_piece(grid, link, cells) }

  // So a new blob has no neighbor in a finished one, which would have taken it.
  proof nearness_is_mutual(grid, link)
  var owners = List<Size?>.filled(is_solid.size, none), members = List<List<Size>>()
  var is_listed = List.filled(is_solid.size, false)
  for cell in 0..is_solid.size {
    invariant every other, owner in owners {
      if owner is not none { is_solid[other] }
    }

    invariant is_finished(grid, link, is_solid, owners)

    // So one blob's marks can stay for the next.
    invariant has_taken_listed(grid, link, is_solid, is_listed, owners)

    if is_solid[cell] and owners[cell] is none {
      members.push(flood(grid, link, is_solid, edit is_listed, edit owners, cell, members.size))
    }
  }

  Blobs { owners, members }
}

// Each blob so far has all of its solid neighbors.
spec fn is_finished(grid: Grid, link: Size, is_solid: [Bool], owners: [Size?]) -> Bool {
  owners.size == is_solid.size and every a in 0..owners.size {
    every b in 0..owners.size {
      if grid.are_near(a, b, link) and owners[a] is not none and is_solid[b] {
        owners[b] == owners[a]
      }
    }
  }
}

// Gives the blob every solid cell that can be reached from the start, and returns those cells.
fn flood(
  grid: Grid,
  link: Size,
  is_solid: [Bool],
  edit is_listed: [Bool],
  edit owners: [Size?],
  start: Size,
  blob: Size,
) -> List<Size> {
  require is_solid.size == grid.size(), owners.size == is_solid.size
  require start < owners.size, is_solid[start], owners[start] is none
  proved require has_taken_listed(grid, link, is_solid, is_listed, owners)

  claim terminates
  claim is_one_piece(grid, link, result) and result[0] == start
  claim has_only_taken(result, blob, is_solid, old owners, owners)
  claim every cell in result { has_no_free_neighbor(grid, link, is_solid, owners, cell) }
  claim has_taken_listed(grid, link, is_solid, is_listed, owners)

  owners[start] = blob
  var cells: List<Size> = [start], done: Size = 0, near = List<Size>()
  while done < cells.size {
    invariant has_only_taken(cells, blob, is_solid, old owners, owners)
    invariant every i in 0..done { has_no_free_neighbor(grid, link, is_solid, owners, cells[i]) }
    invariant has_taken_listed(grid, link, is_solid, is_listed, owners)
    decreases owners.count(owner => owner is none) + cells.size - done

    cell = cells[done]
    grid.list_newly_near(cell, link, edit is_listed, edit near)
    spec left = owners.count(owner => owner is none) + cells.size
    for at, other in near {
      // Each cell that's added is a neighbor of one that's there already.
      invariant is_one_piece(grid, link, cells) and cells[0] == start
      invariant has_only_taken(cells, blob, is_solid, old owners, owners)
      invariant every i in 0..at {
        if is_solid[near[i]] { owners[near[i]] is not none }
      }

      invariant owners.count(owner => owner is none) + cells.size == left

      // Either test alone is hard to predict, but both together are nearly always false.
      if is_solid[other] & (owners[other] is none) {
        owners[other] = blob
        cells.push(other)
      }
    }

    done += 1
  }

  cells
}

// These cells were solid and free, and now belong to the blob. No other cell has changed hands.
spec fn has_only_taken(
  cells: [Size],
  blob: Size,
  is_solid: [Bool],
  before: [Size?],
  after: [Size?],
) -> Bool {
  before.size == is_solid.size
    and after.size == is_solid.size
    and (every cell in cells {
      cell < after.size and is_solid[cell] and before[cell] is none and after[cell] == blob
    })
    and every cell in 0..after.size { after[cell] == before[cell] or cells.has(cell) }
}

// No solid cell that has been listed is still free, so there's no need to look at it again.
spec fn has_taken_listed(
  grid: Grid,
  link: Size,
  is_solid: [Bool],
  is_listed: [Bool],
  owners: [Size?],
) -> Bool {
  owners.size == is_solid.size
    and is_listed.size == is_solid.size
    and every cell in 0..owners.size {
      if is_solid[cell] and grid.was_listed(is_listed, cell, link) { owners[cell] is not none }
    }
}

spec fn has_no_free_neighbor(
  grid: Grid,
  link: Size,
  is_solid: [Bool],
  owners: [Size?],
  cell: Int,
) -> Bool {
  owners.size == is_solid.size and every other in 0..owners.size {
    if grid.are_near(cell, other, link) and is_solid[other] { owners[other] is not none }
  }
}
