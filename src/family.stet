// Who came from whom.
import ./lineage { Change, Id }
import ./lists { are_rising }

// Each tie is kept in both directions. The lists are in no order, and a tie that's in both a split
// and a merger is there twice.
pub type Family { parents: Map<Id, List<Id>> = Map(), children: Map<Id, List<Id>> = Map() }
  claim every parent: Id {
    every child: Id {
      leads_to(@children, parent, child) == leads_to(@parents, child, parent)
    }
  }
  // So nobody is their own ancestor.
  claim every parent: Id {
    every child: Id {
      if leads_to(@children, parent, child) { parent < child }
    }
  }

pub spec fn Family.has_tie(self, parent: Id, child: Id) -> Bool {
  leads_to(@children, parent, child)
}

spec fn leads_to(ties: Map<Id, List<Id>>, from: Id, to: Id) -> Bool {
  ties.get(from) is some(tied) and tied.has(to)
}

// Whoever the change ends came before whoever it begins.
pub spec fn goes_forward(change: Change) -> Bool {
  every parent: Id {
    every child: Id {
      if change.ends(parent) and change.begins(child) { parent < child }
    }
  }
}

pub fn Family.new() -> Family { Family {} }

// Ties each one that a change ends to each one that it begins.
pub fn Family.record(edit self, changes: [Change]) {
  proved require every change in changes { goes_forward(change) }

  claim @has_added(old self, changes)

  for change in changes { @record_one(change) }
}

pub spec fn Family.has_added(self, earlier: Family, changes: [Change]) -> Bool {
  every parent: Id {
    every child: Id {
      @has_tie(parent, child)
        == (earlier.has_tie(parent, child)
          or any change in changes { change.ends(parent) and change.begins(child) })
    }
  }
}

fn Family.record_one(edit self, change: Change) {
  proved require goes_forward(change)

  claim @has_added(old self, [change])

  match change {
    :born(_) | :died(_) => {}
    :split(parent, children) => for at, child in children {
      invariant every a: Id {
        every b: Id {
          @has_tie(a, b) == ((old self).has_tie(a, b) or (a == parent and children[..at].has(b)))
        }
      }

      prove change.ends(parent) and change.begins(child)
      @tie(parent, child)
    }
    :merged(parents, child) => for at, parent in parents {
      invariant every a: Id {
        every b: Id {
          @has_tie(a, b) == ((old self).has_tie(a, b) or (b == child and parents[..at].has(a)))
        }
      }

      prove change.ends(parent) and change.begins(child)
      @tie(parent, child)
    }
  }
}

fn Family.tie(edit self, parent: Id, child: Id) {
  proved require parent < child

  claim every a: Id {
    every b: Id {
      @has_tie(a, b) == ((old self).has_tie(a, b) or (a == parent and b == child))
    }
  }

  @parents.get_or_insert(child, []).push(parent)
  @children.get_or_insert(parent, []).push(child)
}

pub fn Family.parents_of(self, id: Id) -> List<Id> { nearest(@parents, id) }

pub fn Family.children_of(self, id: Id) -> List<Id> { nearest(@children, id) }

pub fn Family.ancestors_of(self, id: Id) -> List<Id> {
  claim every ancestor in result { ancestor < id }

  ancestors = reachable(@parents, id)

  // The latest of them isn't a parent of any other.
  prove if ancestors.last() is some(latest) { @has_tie(latest, id) }
  ancestors
}

pub fn Family.descendants_of(self, id: Id) -> List<Id> {
  claim every descendant in result { descendant > id }

  descendants = reachable(@children, id)

  // The earliest of them isn't a child of any other.
  prove if descendants.first() is some(earliest) { @has_tie(id, earliest) }
  descendants
}

// Those who are one tie away, in rising order.
fn nearest(ties: Map<Id, List<Id>>, id: Id) -> List<Id> {
  claim are_rising(result) and every other: Id { result.has(other) == leads_to(ties, id, other) }

  tied = ties.get(id) else return []
  var found = tied.sorted()
  found.dedup()
  found
}

// Those who are any number of ties away, in rising order. Each is visited once, however many lines
// lead to it, and without recursion, since a family can be thousands of generations deep.
fn reachable(ties: Map<Id, List<Id>>, start: Id) -> List<Id> {
  claim are_rising(result) and every id: Id {
    result.has(id)
      == (leads_to(ties, start, id) or any other in result { leads_to(ties, other, id) })
  }

  var found = Set<Id>(), waiting: List<Id> = [start]
  while waiting.pop() is some(id) {
    invariant are_reached(ties, start, found, waiting)
    invariant every from: Id {
      if (from == start or found.has(from)) and not waiting.has(from) {
        has_all_next(ties, from, found)
      }
    }

    relatives = nearest(ties, id)
    for at, relative in relatives {
      invariant are_reached(ties, start, found, waiting) and (id == start or found.has(id))
      invariant every i in 0..at { found.has(relatives[i]) }
      invariant every from: Id {
        if (from == start or found.has(from)) and from != id and not waiting.has(from) {
          has_all_next(ties, from, found)
        }
      }

      if not found.has(relative) {
        found.add(relative)
        waiting.push(relative)
      }
    }
  }

  found.keys().sorted()
}

spec fn are_reached(ties: Map<Id, List<Id>>, start: Id, found: Set<Id>, waiting: [Id]) -> Bool {
  (every id in waiting { id == start or found.has(id) }) and every id in found {
    leads_to(ties, start, id) or any other in found { leads_to(ties, other, id) }
  }
}

spec fn has_all_next(ties: Map<Id, List<Id>>, from: Id, found: Set<Id>) -> Bool {
  every to: Id {
    if leads_to(ties, from, to) { found.has(to) }
  }
}
