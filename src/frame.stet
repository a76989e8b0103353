// A field, together with the creatures in it.
import ./blobs { Blobs, is_one_piece, keeps_neighbors_together, lists_match }
import ./field { Field }
import ./lineage { Change, Id, are_issued }

// `ids` has each blob's identity. These claims hold of every frame that a world ever shows.
pub type Frame {
  pub readonly field: Field,
  pub readonly threshold: F32,
  pub readonly link: Size,
  pub readonly blobs: Blobs,
  pub readonly ids: List<Id>,
  next_id: Id,
}
  claim @blobs.owners.size == @field.grid.size() and @ids.size == @blobs.members.size
  // Each cell above the threshold belongs to exactly one creature, and no other cell has one.
  claim every cell, total in @field.totals() {
    (@blobs.owners[cell] is not none) == (total > @threshold)
  }
  claim lists_match(@blobs.owners, @blobs.members) and are_issued(@ids, @next_id)
  // A creature is one whole blob.
  claim keeps_neighbors_together(@field.grid, @link, @blobs.owners)
  claim every cells in @blobs.members { is_one_piece(@field.grid, @link, cells) }

// Every creature of the first frame is born.
pub fn Frame.first(take field: Field, threshold: F32, link: Size) -> (Frame, List<Change>) {
  nothing = Blobs { owners: List<Size?>.filled(field.grid.size(), none), members: [] }
  found = blobs.find(field, threshold, link)
  succession = lineage.follow(nothing, [], 0, found)
  frame = Frame {
    field,
    threshold,
    link,
    blobs: found,
    ids: succession.ids,
    next_id: succession.next_id,
  }

  (frame, succession.changes)
}

// Moves on to another field on the same grid, and returns what became of the creatures.
pub fn Frame.move_to(edit self, take field: Field) -> List<Change> {
  require field.grid == @field.grid

  claim identical(@field, old field)

  found = blobs.find(field, @threshold, @link)
  succession = lineage.follow(@blobs, @ids, @next_id, found)
  self = Frame {
    field,
    threshold: @threshold,
    link: @link,
    blobs: found,
    ids: succession.ids,
    next_id: succession.next_id,
  }

  succession.changes
}

pub fn Frame.creature_at(self, x: Int, y: Int) -> Id? {
  claim (result is not none) == (@field.totals()[@field.grid.cell_at(x, y)] > @threshold)

  @ids[try @blobs.owners[@field.grid.cell_at(x, y)]]
}
