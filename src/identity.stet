// The rules by which identities pass from one frame to the next. They hold for creatures and for
// animals alike.
import ./blobs { Blobs }
import ./lineage {
  Change, Id, has_every_branch, has_happened, is_one_to_one, new_ones_rise, overlaps,
  overlaps_several,
}
import ./lists { all_differ }

// Who's who in a frame: its creatures, or else just its animals.
pub data Roster { blobs: Blobs, ids: List<Id>, next_id: Id }

// An identity is kept exactly through a one-to-one overlap. Any other has never been used before.
pub spec fn passes_on_identities(before: Roster, after: Roster) -> Bool {
  (every a, id in before.ids {
    every b, new_id in after.ids {
      (new_id == id) == is_one_to_one(before.blobs, a, after.blobs, b)
    }
  })
    and (every id in after.ids { before.ids.has(id) or id >= before.next_id })
    and new_ones_rise(after.ids, before.next_id)
    and after.next_id >= before.next_id
}

// Just those who come or go are named as coming or going, and each change really happened. Every
// split and merger is there, and nothing is there twice.
pub spec fn are_the_changes(changes: [Change], before: Roster, after: Roster) -> Bool {
  (every id in before.ids {
    after.ids.has(id) != (any change in changes { change.ends(id) })
  })
    and (every id in after.ids {
      before.ids.has(id) != (any change in changes { change.begins(id) })
    })
    and (every change in changes { names_only_movers(change, before.ids, after.ids) })
    and every change in changes {
      has_happened(change, before.blobs, before.ids, after.blobs, after.ids)
    }
    and has_every_branch(changes, before.blobs, before.ids, after.blobs, after.ids)
    and all_differ(changes)
}

// Whoever it ends was there and has gone, and whoever it begins is there and is new.
pub spec fn names_only_movers(change: Change, before: [Id], after: [Id]) -> Bool {
  every id: Id {
    (if change.ends(id) { before.has(id) and not after.has(id) })
      and (if change.begins(id) { after.has(id) and not before.has(id) })
  }
}

// A change leads from one to another exactly if they overlap.
pub proof fn changes_tie_overlaps(changes: [Change], before: Roster, after: Roster) {
  require before.ids.size == before.blobs.members.size, after.ids.size == after.blobs.members.size
  require all_differ(before.ids), all_differ(after.ids)
  require passes_on_identities(before, after), are_the_changes(changes, before, after)

  claim every a, parent in before.ids {
    every b, child in after.ids {
      (any change in changes { change.ends(parent) and change.begins(child) })
        == (parent != child and overlaps(before.blobs, a, after.blobs, b))
    }
  } by {
    prove overlaps(before.blobs, a, after.blobs, b) == overlaps(after.blobs, b, before.blobs, a)
    if parent != child and overlaps(before.blobs, a, after.blobs, b) {
      prove overlaps_several(before.blobs, a, after.blobs)
        or overlaps_several(after.blobs, b, before.blobs)
      cases overlaps_several(before.blobs, a, after.blobs)
    }
  }
}
