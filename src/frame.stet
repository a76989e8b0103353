// A field, together with the creatures in it.
import ./blobs { Blobs, is_one_piece, keeps_neighbors_together, lists_match }
import ./field { Field }
import ./lineage {
  Change, Id, Links, are_issued, has_every_branch, has_happened, is_one_to_one, new_ones_rise,
  overlaps, overlaps_several,
}
import ./lists { all_differ }

// `ids` has each blob's identity. These claims hold of every frame that a world ever shows.
pub type Frame {
  pub readonly field: Field,
  pub readonly threshold: F32,
  pub readonly link: Size,
  pub readonly blobs: Blobs,
  pub readonly ids: List<Id>,
  pub readonly next_id: Id,
}
  claim @blobs.owners.size == @field.grid.size() and @ids.size == @blobs.members.size
  // Each cell above the threshold belongs to exactly one creature, and no other cell has one.
  claim every cell, total in @field.totals() {
    (@blobs.owners[cell] is not none) == (total > @threshold)
  }
  claim lists_match(@blobs.owners, @blobs.members) and are_issued(@ids, @next_id)
  // A creature is one whole blob.
  claim keeps_neighbors_together(@field.grid, @link, @blobs.owners)
  claim every cells in @blobs.members { is_one_piece(@field.grid, @link, cells) }

// Every creature of the first frame is born. The links are from an empty frame.
pub fn Frame.first(take field: Field, threshold: F32, link: Size) -> (Frame, List<Change>, Links) {
  claim identical(result.0.field, old field) and result.0.link == link
  claim identical(result.0.threshold, threshold)
  claim new_ones_rise(result.0.ids, 0) and every id in result.0.ids { id >= 0 }
  claim every id in result.0.ids { result.1.has(:born(id)) }
  claim every change in result.1 { change is :born(id) and result.0.ids.has(id) }
  claim all_differ(result.1)
  claim result.2.before.members.size == 0 and identical(result.2.after, result.0.blobs)

  nothing = Blobs { owners: List<Size?>.filled(field.grid.size(), none), members: [] }
  found = blobs.find(field, threshold, link)
  links = Links.between(nothing, found)
  succession = lineage.follow(links, [], 0)

  // With no earlier creature, whatever begins one is its birth.
  prove every change in succession.changes { change is :born(_) } by {
    if change is :merged(parents, _) { prove parents.size >= 2 and change.ends(parents[0]) }
  }

  frame = Frame {
    field,
    threshold,
    link,
    blobs: found,
    ids: succession.ids,
    next_id: succession.next_id,
  }

  (frame, succession.changes, links)
}

// Moves on to another field on the same grid, and returns what became of the creatures, and which
// of them overlap.
pub fn Frame.move_to(edit self, take field: Field) -> (List<Change>, Links) {
  require field.grid == @field.grid

  claim identical(@field, old field)
    and identical(@threshold, old @threshold)
    and @link == old @link
  claim passes_on_identities((old self).roster(), @roster())
  claim are_the_changes(result.0, (old self).roster(), @roster())
  claim identical(result.1.before, old @blobs) and identical(result.1.after, @blobs)

  found = blobs.find(field, @threshold, @link)
  links = Links.between(@blobs, found)
  succession = lineage.follow(links, @ids, @next_id)
  self = Frame {
    field,
    threshold: @threshold,
    link: @link,
    blobs: found,
    ids: succession.ids,
    next_id: succession.next_id,
  }

  (succession.changes, links)
}

// Who's who in a frame: its creatures, or else just its animals. The same rules hold for both.
pub data Roster { blobs: Blobs, ids: List<Id>, next_id: Id }

pub spec fn Frame.roster(self) -> Roster { Roster { blobs: @blobs, ids: @ids, next_id: @next_id } }

// An identity is kept exactly through a one-to-one overlap. Any other has never been used before.
pub spec fn passes_on_identities(before: Roster, after: Roster) -> Bool {
  (every a, id in before.ids {
    every b, new_id in after.ids {
      (new_id == id) == is_one_to_one(before.blobs, a, after.blobs, b)
    }
  })
    and (every id in after.ids { before.ids.has(id) or id >= before.next_id })
    and new_ones_rise(after.ids, before.next_id)
    and after.next_id >= before.next_id
}

// Just those who come or go are named as coming or going, and each change really happened. Every
// split and merger is there, and nothing is there twice.
pub spec fn are_the_changes(changes: [Change], before: Roster, after: Roster) -> Bool {
  (every id in before.ids {
    after.ids.has(id) != (any change in changes { change.ends(id) })
  })
    and (every id in after.ids {
      before.ids.has(id) != (any change in changes { change.begins(id) })
    })
    and (every change in changes { names_only_movers(change, before.ids, after.ids) })
    and every change in changes {
      has_happened(change, before.blobs, before.ids, after.blobs, after.ids)
    }
    and has_every_branch(changes, before.blobs, before.ids, after.blobs, after.ids)
    and all_differ(changes)
}

// Whoever it ends was there and has gone, and whoever it begins is there and is new.
pub spec fn names_only_movers(change: Change, before: [Id], after: [Id]) -> Bool {
  every id: Id {
    (if change.ends(id) { before.has(id) and not after.has(id) })
      and (if change.begins(id) { after.has(id) and not before.has(id) })
  }
}

// A change leads from one to another exactly if they overlap.
pub proof fn changes_tie_overlaps(changes: [Change], before: Roster, after: Roster) {
  require before.ids.size == before.blobs.members.size, after.ids.size == after.blobs.members.size
  require all_differ(before.ids), all_differ(after.ids)
  require passes_on_identities(before, after), are_the_changes(changes, before, after)

  claim every a, parent in before.ids {
    every b, child in after.ids {
      (any change in changes { change.ends(parent) and change.begins(child) })
        == (parent != child and overlaps(before.blobs, a, after.blobs, b))
    }
  } by {
    prove overlaps(before.blobs, a, after.blobs, b) == overlaps(after.blobs, b, before.blobs, a)
    if parent != child and overlaps(before.blobs, a, after.blobs, b) {
      prove overlaps_several(before.blobs, a, after.blobs)
        or overlaps_several(after.blobs, b, before.blobs)
      cases overlaps_several(before.blobs, a, after.blobs)
    }
  }
}

pub fn Frame.creature_at(self, x: Int, y: Int) -> Id? {
  claim (result is not none) == (@field.totals()[@field.grid.cell_at(x, y)] > @threshold)
  claim every blob, cells in @blobs.members {
    (result == @ids[blob]) == cells.has(@field.grid.cell_at(x, y))
  }

  @ids[try @blobs.owners[@field.grid.cell_at(x, y)]]
}
