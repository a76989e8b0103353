// Matches one frame's blobs with the next frame's, by the cells that they share.
part lineage_proofs

import ./blobs { Blobs, lists_match }
import ./lists { all_differ, are_rising }
import ./selection { Selection }

// A creature's identity, or an animal's. Each kind counts up from 0, and none is used twice.
pub type Id = Int

// What led to an event: the starting field, a step, or a change made by hand between steps.
pub type Cause = start | growth | by_hand

// Where several creatures trade cells at once, each that overlaps several new ones has split, and
// each new one that overlaps several old ones has merged.
pub type Change =
  | born(Id)
  | died(Id)
  | split(parent: Id, children: List<Id>)
  | merged(parents: List<Id>, child: Id)

pub Change is Shown {
  fn text(self) -> Text {
    match self {
      :born(id) => "{id} was born"
      :died(id) => "{id} died"
      :split(parent, children) => "{parent} split into {children}"
      :merged(parents, child) => "{parents} merged into {child}"
    }
  }
}

// Whether this change is the last of a creature.
pub fn Change.ends(self, id: Id) -> Bool {
  match self {
    :born(_) => false
    :died(gone) | :split(gone, _) => gone == id
    :merged(parents, _) => parents.has(id)
  }
}

// Whether this change is where a creature first appears.
pub fn Change.begins(self, id: Id) -> Bool {
  match self {
    :died(_) => false
    :born(new) | :merged(_, new) => new == id
    :split(_, children) => children.has(id)
  }
}

// Which blobs of two frames share cells. Each blob has those of the other frame, in order.
pub type Links {
  successors: List<List<Size>>,
  predecessors: List<List<Size>>,
  pub readonly before: ProofOnly<Blobs>,
  pub readonly after: ProofOnly<Blobs>,
}
  claim are_overlaps(@successors, @before, @after) and are_overlaps(@predecessors, @after, @before)

pub fn Links.between(before: Blobs, after: Blobs) -> Links {
  proved require before.owners.size == after.owners.size
  proved require lists_match(before.owners, before.members)
  proved require lists_match(after.owners, after.members)

  claim identical(result.before, before) and identical(result.after, after)

  Links {
    successors: overlapped(before, after),
    predecessors: overlapped(after, before),
    before: proof_only(before),
    after: proof_only(after),
  }
}

// The links that there would be if each frame had only its chosen blobs.
pub fn Links.among(self, earlier: Selection, later: Selection) -> Links {
  proved require earlier.places.size == @before.members.size
  proved require later.places.size == @after.members.size

  claim identical(result.before, earlier.applied_to(@before))
  claim identical(result.after, later.applied_to(@after))

  // Once for the successors, and once for the predecessors.
  proof overlaps_survive(@before, earlier, @after, later)
  proof overlaps_survive(@after, later, @before, earlier)
  Links {
    successors: narrowed(@successors, earlier, later),
    predecessors: narrowed(@predecessors, later, earlier),
    before: proof_only(earlier.applied_to(@before)),
    after: proof_only(later.applied_to(@after)),
  }
}

fn narrowed(links: [List<Size>], from: Selection, to: Selection) -> List<List<Size>> {
  proved require links.size == from.places.size and are_links(links, to.places.size)

  claim result.size == from.blobs.size and are_links(result, to.blobs.size)
  claim every a, linked in result {
    every b, blob in to.blobs { linked.has(b) == links[from.blobs[a]].has(blob) }
  }

  from.blobs.map(blob => to.places_of(links[blob]))
}

// `ids` has the identity of each of the later frame's blobs.
pub data Succession { ids: List<Id>, changes: List<Change>, next_id: Id }

// `ids` has the identity of each blob before, and `next_id` is the first that has never been used.
pub fn follow(links: Links, ids: [Id], next_id: Id) -> Succession {
  spec before = links.before
  spec after = links.after

  proved require ids.size == before.members.size and are_issued(ids, next_id)

  claim result.ids.size == after.members.size

  // An identity is kept exactly through a one-to-one overlap.
  claim every a, id in ids {
    every b, new_id in result.ids { (new_id == id) == is_one_to_one(before, a, after, b) }
  }

  // No identity is shared, and none comes back.
  claim are_issued(result.ids, result.next_id) and result.next_id >= next_id
  claim every id in result.ids { ids.has(id) or id >= next_id }
  claim new_ones_rise(result.ids, next_id)

  // Nobody comes or goes without an event, and nobody who stays is said to have come or gone.
  claim every id in ids {
    result.ids.has(id) != (any change in result.changes { change.ends(id) })
  }

  claim every id in result.ids {
    ids.has(id) != (any change in result.changes { change.begins(id) })
  }

  // Each event really happened.
  claim every change in result.changes { has_happened(change, before, ids, after, result.ids) }

  // No split or merger is left out, even if other events name all of its creatures.
  claim has_every_branch(result.changes, before, ids, after, result.ids)

  // None is listed twice.
  claim all_differ(result.changes)

  // A first frame has only births.
  claim every change in result.changes { ids.size > 0 or change is :born(_) }

  successors = links.successors
  predecessors = links.predecessors

  // Sharing a cell goes both ways, so the two lists have the same links.
  prove are_mirrored(successors, predecessors)
  proof pairs_are_one_to_one(before, successors, after, predecessors)
  (new_ids, unused_id) = pass_on(ids, next_id, successors, predecessors)
  changes = changes_between(ids, successors, new_ids, predecessors)
  prove every change in changes { has_happened(change, before, ids, after, new_ids) } by {
    linked_change_has_happened(change, before, ids, successors, after, new_ids, predecessors)
  }

  // With nobody before, whatever begins one is its birth.
  prove every change in changes { ids.size > 0 or change is :born(_) } by {
    if change is :merged(parents, _) { prove parents.size >= 2 and change.ends(parents[0]) }
  }

  Succession { ids: new_ids, changes, next_id: unused_id }
}

// Whether blob a of one frame and blob b of another share a cell.
pub spec fn overlaps(frame: Blobs, a: Int, other: Blobs, b: Int) -> Bool {
  any cell in 0..min(frame.owners.size, other.owners.size) {
    frame.owners[cell] is some(x) and x == a and other.owners[cell] is some(y) and y == b
  }
}

pub spec fn is_one_to_one(before: Blobs, a: Int, after: Blobs, b: Int) -> Bool {
  overlaps(before, a, after, b)
    and (every other in 0..after.members.size {
      other == b or not overlaps(before, a, after, other)
    })
    and every other in 0..before.members.size {
      other == a or not overlaps(before, other, after, b)
    }
}

// The identities all differ, and are below the next one to be given out.
pub spec fn are_issued(ids: [Id], next_id: Int) -> Bool {
  all_differ(ids) and every id in ids { id < next_id }
}

// The identities from `first_new` on were given out in order.
pub spec fn new_ones_rise(ids: [Id], first_new: Int) -> Bool {
  every i, id in ids {
    every j in 0..i { id < first_new or ids[j] < id }
  }
}

// Each blob that overlaps several later ones has a split, and each that overlaps several earlier
// ones has a merger.
pub spec fn has_every_branch(
  changes: [Change],
  before: Blobs,
  ids: [Id],
  after: Blobs,
  new_ids: [Id],
) -> Bool {
  (every a, id in ids {
    if overlaps_several(before, a, after) {
      any change in changes { change is :split(parent, _) and parent == id }
    }
  })
    and every b, id in new_ids {
      if overlaps_several(after, b, before) {
        any change in changes { change is :merged(_, child) and child == id }
      }
    }
}

pub spec fn overlaps_several(frame: Blobs, blob: Int, other: Blobs) -> Bool {
  any b in 0..other.members.size {
    any c in 0..b {
      overlaps(frame, blob, other, b) and overlaps(frame, blob, other, c)
    }
  }
}

pub spec fn has_happened(
  change: Change,
  before: Blobs,
  ids: [Id],
  after: Blobs,
  new_ids: [Id],
) -> Bool {
  match change {
    :died(id) => any a, each in ids { each == id and are_overlapped([], before, a, after, new_ids) }
    :split(id, children) => children.size >= 2 and any a, each in ids {
      each == id and are_overlapped(children, before, a, after, new_ids)
    }
    :born(id) => any b, each in new_ids { each == id and are_overlapped([], after, b, before, ids) }
    :merged(parents, id) => parents.size >= 2 and any b, each in new_ids {
      each == id and are_overlapped(parents, after, b, before, ids)
    }
  }
}

// The named creatures are all those of the other frame that the blob overlaps, each named once.
pub spec fn are_overlapped(
  named: [Id],
  frame: Blobs,
  blob: Int,
  other: Blobs,
  other_ids: [Id],
) -> Bool {
  all_differ(named)
    and (every id in named { other_ids.has(id) })
    and every b, id in other_ids { named.has(id) == overlaps(frame, blob, other, b) }
}

// For each blob of one frame, the blobs of the other frame that share a cell with it, in order.
fn overlapped(frame: Blobs, other: Blobs) -> List<List<Size>> {
  proved require frame.owners.size == other.owners.size
  proved require lists_match(frame.owners, frame.members)
  proved require lists_match(other.owners, other.members)

  claim are_overlaps(result, frame, other)

  var links = List<List<Size>>()
  for cells in frame.members { links.push(owners_of(cells, other.owners)) }

  links
}

fn owners_of(cells: [Size], owners: [Size?]) -> List<Size> {
  proved require every cell in cells { cell < owners.size }

  claim every cell in cells {
    if owners[cell] is some(owner) { result.has(owner) }
  }

  claim every owner in result {
    any cell in cells { owners[cell] == owner }
  }

  claim are_rising(result)

  var found = List<Size>()
  for cell in cells {
    invariant every owner in found {
      any each in cells { owners[each] == owner }
    }

    // Long runs of cells have one owner, so this keeps the sort short.
    if owners[cell] is some(owner) and found.last() != owner { found.push(owner) }
  }

  found.sort()
  found.dedup()
  found
}

// Returns each later blob's identity, and the first identity that's still unused.
fn pass_on(
  ids: [Id],
  next_id: Id,
  successors: [List<Size>],
  predecessors: [List<Size>],
) -> (List<Id>, Id) {
  proved require are_issued(ids, next_id) and ids.size == successors.size
  proved require are_mirrored(successors, predecessors)

  claim result.0.size == predecessors.size and result.1 >= next_id
  claim are_issued(result.0, result.1)
  claim every id in result.0 { ids.has(id) or id >= next_id }
  claim new_ones_rise(result.0, next_id)
  claim keeps_paired_ids(ids, successors, result.0, predecessors)

  var new_ids = List<Id>(), unused_id = next_id
  for blob, earlier in predecessors {
    // Each blob so far has an identity.
    invariant new_ids.size == blob and unused_id >= next_id

    // It's an old one exactly if the blob is paired.
    invariant every a, id in ids {
      every b, new_id in new_ids { (new_id == id) == is_paired(successors, a, predecessors, b) }
    }

    if earlier.size == 1 and successors[earlier[0]].size == 1 {
      new_ids.push(ids[earlier[0]])
    } else {
      new_ids.push(unused_id)
      unused_id += 1
    }
  }

  (new_ids, unused_id)
}

fn changes_between(
  ids: [Id],
  successors: [List<Size>],
  new_ids: [Id],
  predecessors: [List<Size>],
) -> List<Change> {
  proved require ids.size == successors.size and new_ids.size == predecessors.size
  proved require are_mirrored(successors, predecessors) and all_differ(ids) and all_differ(new_ids)
  proved require keeps_paired_ids(ids, successors, new_ids, predecessors)

  claim every id in ids {
    new_ids.has(id) != (any change in result { change.ends(id) })
  }

  claim every id in new_ids {
    ids.has(id) != (any change in result { change.begins(id) })
  }

  claim every change in result {
    follows_links(change, ids, successors, new_ids, predecessors)
  }

  claim has_every_change(result, ids, successors, new_ids, predecessors)
  claim all_differ(result)

  changes = endings(ids, successors, new_ids) + beginnings(new_ids, predecessors, ids)

  prove every a in 0..ids.size {
    new_ids.has(ids[a]) != (any change in changes { change.ends(ids[a]) })
  } by {
    stays_or_ends(a, changes, ids, successors, new_ids, predecessors)
  }

  prove every b in 0..new_ids.size {
    ids.has(new_ids[b]) != (any change in changes { change.begins(new_ids[b]) })
  } by {
    stayed_or_begins(b, changes, ids, successors, new_ids, predecessors)
  }

  changes
}

// The deaths and splits.
fn endings(ids: [Id], successors: [List<Size>], new_ids: [Id]) -> List<Change> {
  proved require ids.size == successors.size and are_links(successors, new_ids.size)
  proved require all_differ(ids)

  claim all_differ(result)
  claim every a, later in successors {
    later.size == 1 or any change in result { is_ending(change, ids[a], later, new_ids) }
  }

  claim every change in result {
    any a, later in successors { is_ending(change, ids[a], later, new_ids) }
  }

  var changes = List<Change>()
  for blob, later in successors {
    if later.size == 1 { continue }
    children = later.map(child => new_ids[child])
    change: Change = if later.is_empty() { :died(ids[blob]) } else { :split(ids[blob], children) }
    changes.push(change)
  }

  changes
}

// The births and mergers.
fn beginnings(new_ids: [Id], predecessors: [List<Size>], ids: [Id]) -> List<Change> {
  proved require new_ids.size == predecessors.size and are_links(predecessors, ids.size)
  proved require all_differ(new_ids)

  claim all_differ(result)
  claim every b, earlier in predecessors {
    earlier.size == 1 or any change in result { is_beginning(change, new_ids[b], earlier, ids) }
  }

  claim every change in result {
    any b, earlier in predecessors { is_beginning(change, new_ids[b], earlier, ids) }
  }

  var changes = List<Change>()
  for blob, earlier in predecessors {
    if earlier.size == 1 { continue }
    parents = earlier.map(parent => ids[parent])
    change: Change = if earlier.is_empty() {
      :born(new_ids[blob])
    } else {
      :merged(parents, new_ids[blob])
    }

    changes.push(change)
  }

  changes
}
