// The terms and lemmas behind cutting's claims: how far any margin spreads, and that a cut harms no
// other creature.
part of cutting

// Partway through a move, what's found is what the moves already made reach, and the new front.
spec fn Margin.is_spreading(self, made: Int, found: Set<Size>, front: [Size]) -> Bool {
  owners = @frame.blobs.owners
  (every cell in front {
    cell < owners.size and @is_free(owners[cell]) and @reaches(cell, made + 1)
  })
    and every cell: Size {
      was_found = cell < owners.size and @is_free(owners[cell]) and @reaches(cell, made)
      found.has(cell) == (was_found or front.has(cell))
    }
}

proof fn reach_grows(margin: Margin, moves: Int) {
  require moves >= 0

  claim every cell in 0..margin.frame.blobs.owners.size {
    if margin.reaches(cell, moves) { margin.reaches(cell, moves + 1) }
  }

  if moves > 0 { reach_grows(margin, moves - 1) }
}

// Once a move has reached nothing new, no later one does.
proof fn reach_has_stopped(margin: Margin, made: Int, moves: Int) {
  require 0 <= made <= moves
  require every cell in 0..margin.frame.blobs.owners.size {
    if margin.reaches(cell, made) { made > 0 and margin.reaches(cell, made - 1) }
  }

  claim every cell in 0..margin.frame.blobs.owners.size {
    margin.reaches(cell, moves) == margin.reaches(cell, made)
  }

  if moves > made { reach_has_stopped(margin, made, moves - 1) }
}

// Emptying one creature, and some cells that had none, leaves the other blobs just as they were. So
// each overlaps only itself, and keeps its identity.
pub proof fn is_harmless(before: Frame, id: Id, width: Int, after: Frame, changes: [Change]) {
  require before.ids.has(id), before.link == after.link
  require identical(before.threshold, after.threshold), before.threshold >= 0.0
  require has_lost_reach(before, id, width, :creatures, after.field)
  require passes_on_identities(before.roster(), after.roster())
  require are_the_changes(changes, before.roster(), after.roster())

  claim others_live_on(before, id, after)
  claim changes.size > 0 and every change in changes { change == :died(id) }

  prove every cell in 0..before.blobs.owners.size {
    (id_at(after, cell) is none) == (id_at(before, cell) is none or id_at(before, cell) == id)
  } by {
    total_is_kept_or_lost(before.field, after.field, cell, before.field.planes.size)
  }

  prove every cell in 0..before.blobs.owners.size {
    id_at(after, cell) is none or id_at(after, cell) == id_at(before, cell)
  } by {
    if before.blobs.owners[cell] is some(a) and after.blobs.owners[cell] is some(b) {
      grid = before.field.grid
      piece_has_one_owner(grid, before.link, before.blobs.members[a], after.blobs.owners)
      piece_has_one_owner(grid, before.link, after.blobs.members[b], before.blobs.owners)
      prove overlaps(before.blobs, a, after.blobs, b)
      prove is_one_to_one(before.blobs, a, after.blobs, b)
    }
  }

  prove every a, each in before.ids { id_at(before, before.blobs.members[a][0]) == each }
  prove every b, each in after.ids { id_at(after, after.blobs.members[b][0]) == each }
  prove every other: Id {
    after.ids.has(other) == (other != id and before.ids.has(other))
  }

  prove every change in changes { change == :died(id) } by {
    match change {
      :born(new) | :merged(_, new) => prove change.begins(new)
      :split(_, children) => prove change.begins(children[0])
      :died(gone) => prove change.ends(gone)
    }
  }
}

spec fn is_unchanged(before: Field, after: Field, cell: Int) -> Bool {
  after.planes.size == before.planes.size and every channel, plane in after.planes {
    identical(plane.get(cell), before.planes[channel].get(cell))
  }
}

proof fn total_is_kept_or_lost(before: Field, after: Field, cell: Int, channels: Int) {
  claim if is_unchanged(before, after, cell) {
    identical(total_of(after.planes, cell, channels), total_of(before.planes, cell, channels))
  }

  claim if is_blank(after, cell) { total_of(after.planes, cell, channels) == 0.0 }

  if channels > 0 { total_is_kept_or_lost(before, after, cell, channels - 1) }
}

// If a whole piece is above the threshold, one blob has all of it.
proof fn piece_has_one_owner(grid: Grid, link: Size, cells: [Size], owners: [Size?]) {
  require is_one_piece(grid, link, cells), keeps_neighbors_together(grid, link, owners)
  require every cell in cells { cell < owners.size and owners[cell] is not none }

  claim every cell in cells { owners[cell] == owners[cells[0]] }

  if cells.size > 1 {
    piece_has_one_owner(grid, link, cells[..cells.size - 1], owners)
  }
}
