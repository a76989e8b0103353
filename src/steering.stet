// Turns an animal where it stands. A steering is tried, judged, and only then adopted.
part of world

// At a high threshold, much of a soft creature's body is faint cells and specks, as far out as
// this.
const default_steering_margin = 6

// Turns a living animal clockwise about its center, with the faint cells and the specks' cells that
// are within `margin` of it. That's one change, so it's still the same animal. It's refused if any
// animal would die, split, merge or be born, if another would change at all, or if this one would
// wrap onto itself or lose more than half of its mass.
pub fn World.steer(edit self, animal: Id, degrees: F64, margin: Int = default_steering_margin)
    fails Problem | AnimalProblem {
  claim if fails { identical(self, old self) }
  claim if succeeds {
    (old @animals.living).has(animal) and degrees.is_finite() and margin >= 0
  }

  claim if succeeds { has_moved_on(old self, self, :by_hand) }

  // Its cells and its margin's are emptied, and the turned stamp is placed at its center. That
  // never wraps onto itself.
  claim if succeeds {
    was = (old self).creature_of(animal)
    barrier = Barrier.animals(old @animals.heavy)
    turned = (old self).cutout(was.id, margin, barrier).stamp.turned(degrees)
    turned.lands_apart(@frame.field.grid, @frame.threshold) and any emptied: Field {
      has_lost_reach(old @frame, was.id, margin, barrier, emptied)
        and turned.is_placed(was.center, emptied, @field())
    }
  }

  // It's the same animal, and so is every other.
  claim if succeeds {
    @animals.living.has(animal) and @animals.are_the_same_as(old @animals)
  }

  // Every other animal has exactly the cells that it had, and the same values in them.
  claim if succeeds {
    every cell in 0..@frame.blobs.owners.size {
      every other: Id {
        other == animal or not is_disturbed(other, cell, (old self).scene(), @scene())
      }
    }
  }

  // It keeps at least half of its mass.
  claim if succeeds {
    @creature_of(animal).mass >= (old self).creature_of(animal).mass / 2.0
  }

  // The trial is on a copy of the field. Its calls refuse a bad animal, margin and angle, in that
  // order.
  creature = @creature_of(animal)
  Cutout { stamp, cells } = @cutout(creature.id, margin, :animals(@animals.heavy))
  turned = stamp.turned(degrees)
  var field = copy @frame.field
  field.erase(cells)
  prove has_lost_reach(@frame, creature.id, margin, :animals(@animals.heavy), field)
  turned.place_on(edit field, creature.center)
  outcome = @foresee(field, :by_hand)

  // Of these four refusals, the first that applies is the one given.
  (before, after) = (@scene(), outcome.scene())
  if outcome.animals.succession.changes.first() is some(change) { fail refusal_of(change) }
  others = after.disturbed_since(before).filter(id => id != animal)
  if others.min() is some(id) { fail :would_change(id) }
  if turned.wraps_onto_itself(@frame.field.grid, @frame.threshold) { fail :would_wrap(animal) }
  keeps_half = after.creature_of(animal).mass >= creature.mass / 2.0
  if not keeps_half { fail :would_crumble(animal) }

  @adopt(outcome)
  proof stay_the_same(
    old @animals,
    @animals,
    old @frame.blobs,
    @frame.blobs,
    old @creatures,
    @creatures,
    @frame.field.grid,
    @steps,
  )
}

table refusal_of(change: Change) -> Problem {
  :died(id)           => :would_die(id)
  :split(id, _)       => :would_split(id)
  :merged(parents, _) => :would_merge(parents)
  :born(_)            => :would_give_birth
}

// A frame and its animals, with no history. `living` has the identity of each heavy blob.
data Scene { frame: read Frame, creatures: [Creature], heavy: read Selection, living: [Id] }

fn World.scene(self) -> Scene {
  // The claims of `steer` call this too, so a slip here mustn't go unseen.
  claim identical(result.frame, @frame)
    and identical(result.heavy, @animals.heavy)
    and result.living == @animals.living

  Scene { frame: @frame, creatures: @creatures, heavy: @animals.heavy, living: @animals.living }
}

fn Outcome.scene(self) -> Scene {
  Scene {
    frame: @transition.frame,
    creatures: @creatures,
    heavy: @animals.heavy,
    living: @animals.succession.ids,
  }
}

// The creature that a living animal is.
fn Scene.creature_of(self, animal: Id) -> read Creature {
  @creatures[@heavy.blobs[@living.find(animal) else panic("the animal is living")]]
}

// The animals that have gained or lost a cell since an earlier scene, or have another value in one.
fn Scene.disturbed_since(self, earlier: Scene) -> List<Id> {
  claim every id: Id {
    result.has(id)
      == any cell in 0..earlier.frame.blobs.owners.size { is_disturbed(id, cell, earlier, self) }
  }

  var disturbed = Set<Id>()
  for cell, owner in earlier.frame.blobs.owners {
    invariant every id: Id {
      disturbed.has(id) == any seen in 0..cell { is_disturbed(id, seen, earlier, self) }
    }

    before = earlier.animal_for(owner)
    after = @animal_for(@frame.blobs.owners[cell])
    is_same =
      before == after and (before is none or earlier.frame.field.agrees_at(cell, @frame.field))
    prove every id: Id {
      is_disturbed(id, cell, earlier, self) == (not is_same and (before == id or after == id))
    }

    if is_same { continue }
    if before is some(id) { disturbed.add(id) }
    if after is some(id) { disturbed.add(id) }
  }

  disturbed.keys()
}

// The animal that a cell's owner is, unless it has none or that's a speck.
fn Scene.animal_for(self, owner: Size?) -> Id? { @living[try @heavy.places[try owner]] }

// Whether an animal has gained or lost this cell, or has another value in it.
spec fn is_disturbed(animal: Id, cell: Int, before: Scene, after: Scene) -> Bool {
  (had_it, has_it) = (before.gives(cell, animal), after.gives(cell, animal))
  had_it != has_it or (had_it and not have_same_values(before.frame.field, after.frame.field, cell))
}

// Whether the cell is in the blob that this animal is. It doesn't call `animal_for`, since a slip
// there would then change the claims too.
spec fn Scene.gives(self, cell: Int, animal: Id) -> Bool {
  @frame.blobs.owners.get(cell) is some(some(blob))
    and @heavy.places.get(blob) is some(some(place))
    and @living.get(place) is some(id)
    and id == animal
}
