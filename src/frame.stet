// A field, together with the creatures in it.
import ./blobs { Blobs, is_one_piece, keeps_neighbors_together, lists_match }
import ./field { Field }
import ./identity { Roster, are_the_changes, passes_on_identities }
import ./lineage { Change, Id, Links, Succession, are_issued, new_ones_rise }
import ./lists { all_differ }

// `ids` has each blob's identity. These claims hold of every frame that a world ever shows.
pub type Frame {
  pub readonly field: Field,
  pub readonly threshold: F32,
  pub readonly link: Size,
  pub readonly blobs: Blobs,
  pub readonly ids: List<Id>,
  pub readonly next_id: Id,
}
  claim @blobs.owners.size == @field.grid.size() and @ids.size == @blobs.members.size
  // Each cell above the threshold belongs to exactly one creature, and no other cell has one.
  claim every cell, total in @field.totals() {
    (@blobs.owners[cell] is not none) == (total > @threshold)
  }
  claim lists_match(@blobs.owners, @blobs.members) and are_issued(@ids, @next_id)
  // A creature is one whole blob.
  claim keeps_neighbors_together(@field.grid, @link, @blobs.owners)
  claim every cells in @blobs.members { is_one_piece(@field.grid, @link, cells) }

// A new frame, what became of the last one's creatures, and which blobs of the two overlap.
pub data Transition { frame: Frame, changes: List<Change>, links: Links }

// Every creature of the first frame is born. The links are from an empty frame.
pub fn Frame.first(take field: Field, threshold: F32, link: Size) -> Transition {
  claim identical(result.frame.field, old field) and result.frame.link == link
  claim identical(result.frame.threshold, threshold)
  claim new_ones_rise(result.frame.ids, 0) and every id in result.frame.ids { id >= 0 }
  claim every id in result.frame.ids { result.changes.has(:born(id)) }
  claim every change in result.changes { change is :born(id) and result.frame.ids.has(id) }
  claim all_differ(result.changes)
  claim result.links.before.members.size == 0 and identical(result.links.after, result.frame.blobs)

  nothing = Blobs { owners: List<Size?>.filled(field.grid.size(), none), members: [] }
  transition(nothing, [], 0, field, threshold, link)
}

// The frame that another field on the same grid would make.
pub fn Frame.followed_by(self, take field: Field) -> Transition {
  require field.grid == @field.grid

  claim identical(result.frame.field, old field)
    and identical(result.frame.threshold, @threshold)
    and result.frame.link == @link
  claim passes_on_identities(@roster(), result.frame.roster())
  claim are_the_changes(result.changes, @roster(), result.frame.roster())
  claim identical(result.links.before, @blobs) and identical(result.links.after, result.frame.blobs)

  transition(@blobs, @ids, @next_id, field, @threshold, @link)
}

// Finds a field's blobs, and matches them with the earlier ones.
fn transition(
  earlier: Blobs,
  earlier_ids: [Id],
  unused_id: Id,
  take field: Field,
  threshold: F32,
  link: Size,
) -> Transition {
  proved require earlier.owners.size == field.grid.size()
    and lists_match(earlier.owners, earlier.members)
  proved require earlier_ids.size == earlier.members.size and are_issued(earlier_ids, unused_id)

  found = blobs.find(field, threshold, link)
  links = Links.between(earlier, found)
  Succession { ids, changes, next_id } = lineage.follow(links, earlier_ids, unused_id)
  Transition { frame: Frame { field, threshold, link, blobs: found, ids, next_id }, changes, links }
}

pub spec fn Frame.roster(self) -> Roster { Roster { blobs: @blobs, ids: @ids, next_id: @next_id } }

pub fn Frame.creature_at(self, x: Int, y: Int) -> Id? {
  claim (result is not none) == (@field.totals()[@field.grid.cell_at(x, y)] > @threshold)
  claim every blob, cells in @blobs.members {
    (result == @ids[blob]) == cells.has(@field.grid.cell_at(x, y))
  }

  @ids[try @blobs.owners[@field.grid.cell_at(x, y)]]
}
