// The terms and lemmas behind lineage's claims. Those speak of shared cells, and the code works
// from each blob's list of links to the other frame, so most of this goes from one to the other.
part of lineage

// Each list names blobs of a frame that has `count` of them, in rising order.
spec fn are_links(links: [List<Size>], count: Int) -> Bool {
  every linked in links {
    are_rising(linked) and every blob in linked { blob < count }
  }
}

spec fn are_mirrored(successors: [List<Size>], predecessors: [List<Size>]) -> Bool {
  are_links(successors, predecessors.size)
    and are_links(predecessors, successors.size)
    and every a, later in successors {
      every b, earlier in predecessors { later.has(b) == earlier.has(a) }
    }
}

spec fn is_paired(successors: [List<Size>], a: Int, predecessors: [List<Size>], b: Int) -> Bool {
  0 <= a < successors.size
    and 0 <= b < predecessors.size
    and successors[a].size == 1
    and predecessors[b].size == 1
    and predecessors[b][0] == a
}

spec fn is_ending(change: Change, id: Id, later: [Size], new_ids: [Id]) -> Bool {
  match change {
    :died(gone) => gone == id and later.size == 0
    :split(parent, children) =>
      parent == id and later.size >= 2 and are_ids_of(children, later, new_ids)
    else => false
  }
}

spec fn is_beginning(change: Change, id: Id, earlier: [Size], ids: [Id]) -> Bool {
  match change {
    :born(new) => new == id and earlier.size == 0
    :merged(parents, child) =>
      child == id and earlier.size >= 2 and are_ids_of(parents, earlier, ids)
    else => false
  }
}

spec fn are_ids_of(named: [Id], linked: [Size], ids: [Id]) -> Bool {
  named.size == linked.size
    and every i, blob in linked { blob < ids.size and named[i] == ids[blob] }
}

spec fn are_overlaps(links: [List<Size>], frame: Blobs, other: Blobs) -> Bool {
  links.size == frame.members.size
    and are_links(links, other.members.size)
    and every a, linked in links {
      every b in 0..other.members.size { linked.has(b) == overlaps(frame, a, other, b) }
    }
}

spec fn keeps_paired_ids(
  ids: [Id],
  successors: [List<Size>],
  new_ids: [Id],
  predecessors: [List<Size>],
) -> Bool {
  every a, id in ids {
    every b, new_id in new_ids { (new_id == id) == is_paired(successors, a, predecessors, b) }
  }
}

spec fn follows_links(
  change: Change,
  ids: [Id],
  successors: [List<Size>],
  new_ids: [Id],
  predecessors: [List<Size>],
) -> Bool {
  ids.size == successors.size
    and new_ids.size == predecessors.size
    and ((any a, later in successors { is_ending(change, ids[a], later, new_ids) })
      or any b, earlier in predecessors { is_beginning(change, new_ids[b], earlier, ids) })
}

// There's a change for each blob that doesn't have just one link.
spec fn has_every_change(
  changes: [Change],
  ids: [Id],
  successors: [List<Size>],
  new_ids: [Id],
  predecessors: [List<Size>],
) -> Bool {
  ids.size == successors.size
    and new_ids.size == predecessors.size
    and (every a, later in successors {
      later.size == 1 or any change in changes { is_ending(change, ids[a], later, new_ids) }
    })
    and every b, earlier in predecessors {
      earlier.size == 1 or any change in changes { is_beginning(change, new_ids[b], earlier, ids) }
    }
}

proof fn pairs_are_one_to_one(
  before: Blobs,
  successors: [List<Size>],
  after: Blobs,
  predecessors: [List<Size>],
) {
  require are_overlaps(successors, before, after), are_overlaps(predecessors, after, before)

  claim every a in 0..successors.size {
    every b in 0..predecessors.size {
      is_paired(successors, a, predecessors, b) == is_one_to_one(before, a, after, b)
    }
  } by {
    if successors[a].size > 1 {
      prove overlaps(before, a, after, successors[a][0])
        and overlaps(before, a, after, successors[a][1])
    }

    if predecessors[b].size > 1 {
      prove overlaps(before, predecessors[b][0], after, b)
        and overlaps(before, predecessors[b][1], after, b)
    }
  }
}

proof fn stays_or_ends(
  a: Int,
  changes: [Change],
  ids: [Id],
  successors: [List<Size>],
  new_ids: [Id],
  predecessors: [List<Size>],
) {
  require 0 <= a < ids.size
  require ids.size == successors.size, new_ids.size == predecessors.size
  require are_mirrored(successors, predecessors), all_differ(ids), all_differ(new_ids)
  require keeps_paired_ids(ids, successors, new_ids, predecessors)
  require has_every_change(changes, ids, successors, new_ids, predecessors)
  require every change in changes {
    follows_links(change, ids, successors, new_ids, predecessors)
  }

  claim new_ids.has(ids[a]) != (any change in changes { change.ends(ids[a]) })

  if successors[a].size != 1 {
    prove not new_ids.has(ids[a])
    prove any change in changes { change.ends(ids[a]) }
  } else {
    b = successors[a][0]
    prove predecessors[b].has(a)
    if predecessors[b].size == 1 {
      prove new_ids[b] == ids[a]
      prove every change in changes { not change.ends(ids[a]) }
    } else {
      prove not new_ids.has(ids[a])
      prove any change in changes { change.ends(ids[a]) }
    }
  }
}

proof fn stayed_or_begins(
  b: Int,
  changes: [Change],
  ids: [Id],
  successors: [List<Size>],
  new_ids: [Id],
  predecessors: [List<Size>],
) {
  require 0 <= b < new_ids.size
  require ids.size == successors.size, new_ids.size == predecessors.size
  require are_mirrored(successors, predecessors), all_differ(ids), all_differ(new_ids)
  require keeps_paired_ids(ids, successors, new_ids, predecessors)
  require has_every_change(changes, ids, successors, new_ids, predecessors)
  require every change in changes {
    follows_links(change, ids, successors, new_ids, predecessors)
  }

  claim ids.has(new_ids[b]) != (any change in changes { change.begins(new_ids[b]) })

  if predecessors[b].size != 1 {
    prove not ids.has(new_ids[b])
    prove any change in changes { change.begins(new_ids[b]) }
  } else {
    a = predecessors[b][0]
    prove successors[a].has(b)
    if successors[a].size == 1 {
      prove new_ids[b] == ids[a]
      prove every change in changes { not change.begins(new_ids[b]) }
    } else {
      prove not ids.has(new_ids[b])
      prove any change in changes { change.begins(new_ids[b]) }
    }
  }
}

proof fn linked_change_has_happened(
  change: Change,
  before: Blobs,
  ids: [Id],
  successors: [List<Size>],
  after: Blobs,
  new_ids: [Id],
  predecessors: [List<Size>],
) {
  require are_overlaps(successors, before, after), are_overlaps(predecessors, after, before)
  require all_differ(ids), all_differ(new_ids)
  require follows_links(change, ids, successors, new_ids, predecessors)

  claim has_happened(change, before, ids, after, new_ids)
}

// Two chosen blobs overlap just as they did with the others there.
proof fn overlaps_survive(frame: Blobs, chosen: Selection, other: Blobs, other_chosen: Selection) {
  claim every a, blob in chosen.blobs {
    every b, other_blob in other_chosen.blobs {
      overlaps(chosen.applied_to(frame), a, other_chosen.applied_to(other), b)
        == overlaps(frame, blob, other, other_blob)
    }
  }
}
