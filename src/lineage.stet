// Matches one frame's blobs with the next frame's, by the cells that they share.
import ./blobs { Blobs }

// A creature's identity. They count up from 0, and none is used twice.
pub type Id = Int

// Where several creatures trade cells at once, each that overlaps several new ones has split, and
// each new one that overlaps several old ones has merged.
pub type Change =
  | born(Id)
  | died(Id)
  | split(parent: Id, children: List<Id>)
  | merged(parents: List<Id>, child: Id)

// `ids` has the identity of each of the later frame's blobs.
pub data Succession { ids: List<Id>, changes: List<Change>, next_id: Id }

// `ids` has the identity of each blob before, and `next_id` is the first that has never been used.
pub fn follow(before: Blobs, ids: [Id], next_id: Id, after: Blobs) -> Succession {
  successors = overlapped(before, after)
  predecessors = overlapped(after, before)

  var new_ids = List<Id>(), unused_id = next_id
  for earlier in predecessors {
    if earlier.size == 1 and successors[earlier[0]].size == 1 {
      new_ids.push(ids[earlier[0]])
    } else {
      new_ids.push(unused_id)
      unused_id += 1
    }
  }

  var changes = List<Change>()
  for blob, later in successors {
    if later.size == 0 { changes.push(:died(ids[blob])) }
    if later.size > 1 {
      changes.push(:split(ids[blob], later.map(child => new_ids[child])))
    }
  }

  for blob, earlier in predecessors {
    if earlier.size == 0 { changes.push(:born(new_ids[blob])) }
    if earlier.size > 1 {
      changes.push(:merged(earlier.map(parent => ids[parent]), new_ids[blob]))
    }
  }

  Succession { ids: new_ids, changes, next_id: unused_id }
}

// For each blob of one frame, the blobs of the other frame that share a cell with it, in order.
fn overlapped(frame: Blobs, other: Blobs) -> List<List<Size>> {
  frame.members.map(cells => owners_of(cells, other.owners))
}

fn owners_of(cells: [Size], owners: [Size?]) -> List<Size> {
  var found = List<Size>()
  for cell in cells {
    // Long runs of cells have one owner, so this keeps the sort short.
    if owners[cell] is some(owner) and found.last() != owner { found.push(owner) }
  }

  found.sort()
  found.dedup()
  found
}
