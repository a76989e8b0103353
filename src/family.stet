// Who came from whom.
import ./lineage { Change, Id }

// Each tie is kept in both directions. The lists are in no order, and a tie that's in both a split
// and a merger is there twice.
pub type Family { parents: Map<Id, List<Id>> = Map(), children: Map<Id, List<Id>> = Map() }

pub fn Family.new() -> Family { Family {} }

// Ties each one that the change ends to each one that it begins.
pub fn Family.record(edit self, change: Change) {
  match change {
    :born(_) | :died(_) => {}
    :split(parent, children) => for child in children { @tie(parent, child) }
    :merged(parents, child) => for parent in parents { @tie(parent, child) }
  }
}

fn Family.tie(edit self, parent: Id, child: Id) {
  @parents.get_or_insert(child, []).push(parent)
  @children.get_or_insert(parent, []).push(child)
}

pub fn Family.parents_of(self, id: Id) -> List<Id> { nearest(@parents, id) }

pub fn Family.children_of(self, id: Id) -> List<Id> { nearest(@children, id) }

pub fn Family.ancestors_of(self, id: Id) -> List<Id> { reachable(@parents, id) }

pub fn Family.descendants_of(self, id: Id) -> List<Id> { reachable(@children, id) }

// Those who are one tie away, in rising order.
fn nearest(ties: Map<Id, List<Id>>, id: Id) -> List<Id> {
  tied = ties.get(id) else return []
  var found = tied.sorted()
  found.dedup()
  found
}

// Those who are any number of ties away, in rising order. Each is visited once, however many lines
// lead to it, and without recursion, since a family can be thousands of generations deep.
fn reachable(ties: Map<Id, List<Id>>, start: Id) -> List<Id> {
  var found = Set<Id>(), waiting: List<Id> = [start]
  while waiting.pop() is some(id) {
    for relative in nearest(ties, id) {
      if not found.has(relative) {
        found.add(relative)
        waiting.push(relative)
      }
    }
  }

  found.keys().sorted()
}
