// Compares a world's animals with those of a frame that it hasn't moved on to yet.
import ./creature { Creature }
import ./field { have_same_values }
import ./frame { Frame }
import ./lineage { Id }
import ./selection { Selection }

// A frame and its animals, with no history. `living` has the identity of each heavy blob.
pub data Scene { frame: read Frame, creatures: [Creature], heavy: read Selection, living: [Id] }

// The creature that a living animal is.
pub fn Scene.creature_of(self, animal: Id) -> read Creature {
  @creatures[@heavy.blobs[@living.find(animal) else panic("the animal is living")]]
}

// The animals that have gained or lost a cell since an earlier scene, or have another value in one.
pub fn Scene.disturbed_since(self, earlier: Scene) -> List<Id> {
  claim every id: Id {
    result.has(id)
      == any cell in 0..earlier.frame.blobs.owners.size { is_disturbed(id, cell, earlier, self) }
  }

  var disturbed = Set<Id>()
  for cell, owner in earlier.frame.blobs.owners {
    invariant every id: Id {
      disturbed.has(id) == any seen in 0..cell { is_disturbed(id, seen, earlier, self) }
    }

    before = earlier.animal_for(owner)
    after = @animal_for(@frame.blobs.owners[cell])
    is_same =
      before == after and (before is none or earlier.frame.field.agrees_at(cell, @frame.field))
    prove every id: Id {
      is_disturbed(id, cell, earlier, self) == (not is_same and (before == id or after == id))
    }

    if is_same { continue }
    if before is some(id) { disturbed.add(id) }
    if after is some(id) { disturbed.add(id) }
  }

  disturbed.keys()
}

// The animal that a cell's owner is, unless it has none or that's a speck.
fn Scene.animal_for(self, owner: Size?) -> Id? { @living[try @heavy.places[try owner]] }

// Whether an animal has gained or lost this cell, or has another value in it.
pub spec fn is_disturbed(animal: Id, cell: Int, before: Scene, after: Scene) -> Bool {
  (had_it, has_it) = (before.gives(cell, animal), after.gives(cell, animal))
  had_it != has_it or (had_it and not have_same_values(before.frame.field, after.frame.field, cell))
}

// Whether the cell is in the blob that this animal is.
spec fn Scene.gives(self, cell: Int, animal: Id) -> Bool {
  @frame.blobs.owners.get(cell) is some(some(blob))
    and @heavy.places.get(blob) is some(some(place))
    and @living.get(place) is some(id)
    and id == animal
}
