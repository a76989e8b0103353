// A field, together with the creatures in it.
import ./blobs { Blobs, is_one_piece, keeps_neighbors_together, lists_match }
import ./field { Field }
import ./identity { Roster, are_the_changes, passes_on_identities }
import ./lineage { Change, Id, Links, are_issued, new_ones_rise }
import ./lists { all_differ }

// `ids` has each blob's identity. These claims hold of every frame that a world ever shows.
pub type Frame {
  pub readonly field: Field,
  pub readonly threshold: F32,
  pub readonly link: Size,
  pub readonly blobs: Blobs,
  pub readonly ids: List<Id>,
  pub readonly next_id: Id,
}
  claim @blobs.owners.size == @field.grid.size() and @ids.size == @blobs.members.size
  // Each cell above the threshold belongs to exactly one creature, and no other cell has one.
  claim every cell, total in @field.totals() {
    (@blobs.owners[cell] is not none) == (total > @threshold)
  }
  claim lists_match(@blobs.owners, @blobs.members) and are_issued(@ids, @next_id)
  // A creature is one whole blob.
  claim keeps_neighbors_together(@field.grid, @link, @blobs.owners)
  claim every cells in @blobs.members { is_one_piece(@field.grid, @link, cells) }

// Every creature of the first frame is born. The links are from an empty frame.
pub fn Frame.first(take field: Field, threshold: F32, link: Size) -> (Frame, List<Change>, Links) {
  claim identical(result.0.field, old field) and result.0.link == link
  claim identical(result.0.threshold, threshold)
  claim new_ones_rise(result.0.ids, 0) and every id in result.0.ids { id >= 0 }
  claim every id in result.0.ids { result.1.has(:born(id)) }
  claim every change in result.1 { change is :born(id) and result.0.ids.has(id) }
  claim all_differ(result.1)
  claim result.2.before.members.size == 0 and identical(result.2.after, result.0.blobs)

  nothing = Blobs { owners: List<Size?>.filled(field.grid.size(), none), members: [] }
  found = blobs.find(field, threshold, link)
  links = Links.between(nothing, found)
  succession = lineage.follow(links, [], 0)
  frame = Frame {
    field,
    threshold,
    link,
    blobs: found,
    ids: succession.ids,
    next_id: succession.next_id,
  }

  (frame, succession.changes, links)
}

// Moves on to another field on the same grid, and returns what became of the creatures, and which
// of them overlap.
pub fn Frame.move_to(edit self, take field: Field) -> (List<Change>, Links) {
  require field.grid == @field.grid

  claim identical(@field, old field)
    and identical(@threshold, old @threshold)
    and @link == old @link
  claim passes_on_identities((old self).roster(), @roster())
  claim are_the_changes(result.0, (old self).roster(), @roster())
  claim identical(result.1.before, old @blobs) and identical(result.1.after, @blobs)

  found = blobs.find(field, @threshold, @link)
  links = Links.between(@blobs, found)
  succession = lineage.follow(links, @ids, @next_id)
  self = Frame {
    field,
    threshold: @threshold,
    link: @link,
    blobs: found,
    ids: succession.ids,
    next_id: succession.next_id,
  }

  (succession.changes, links)
}

pub spec fn Frame.roster(self) -> Roster { Roster { blobs: @blobs, ids: @ids, next_id: @next_id } }

pub fn Frame.creature_at(self, x: Int, y: Int) -> Id? {
  claim (result is not none) == (@field.totals()[@field.grid.cell_at(x, y)] > @threshold)
  claim every blob, cells in @blobs.members {
    (result == @ids[blob]) == cells.has(@field.grid.cell_at(x, y))
  }

  @ids[try @blobs.owners[@field.grid.cell_at(x, y)]]
}
