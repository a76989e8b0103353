// Steps a field, and keeps up with the creatures in it.
import ./creature { Creature, measure }
import ./field { Field }
import ./frame { Frame }
import ./lineage { Change, Id }
import ./physics { Physics }
import ./problem { Problem }
import ./track { Track }

// What led to an event: the starting field, a step, or a change made by hand between steps.
pub type Cause = start | growth | by_hand

// `step` is how many steps had been taken when the change was first seen.
pub data Event { step: Int, cause: Cause, change: Change }

pub type World {
  physics: Physics,
  frame: Frame,
  // How many steps have been taken.
  pub readonly steps: Int = 0,
  // The living creatures, in the order of their first cells, row by row.
  pub readonly creatures: List<Creature> = [],
  // The tracks of the living and the dead, in the order of their identities.
  pub readonly tracks: Map<Id, Track> = Map(),
  // Oldest first.
  pub readonly events: List<Event> = [],
}

// A cell belongs to a creature if its channels add up to more than the threshold.
pub fn World.new(take physics: Physics, take field: Field, threshold: F32 = 0.1) -> World
    fails Problem {
  // Below 0, empty cells would make a creature that has no mass, and so no center.
  if not (threshold.is_finite() and threshold >= 0.0) { fail :bad_threshold }
  physics.check_channels(field)
  (frame, changes) = Frame.first(field, threshold)
  var world = World { physics, frame }
  world.record(changes, :start)
  world
}

pub fn World.field(self) -> read Field { @frame.field }

// The creature that has this cell, if there is one. Coordinates wrap.
pub fn World.creature_at(self, x: Int, y: Int) -> Id? { @frame.creature_at(x, y) }

pub fn World.step(edit self) {
  var field = copy @frame.field
  @physics.step(edit field) catch _ {
    panic("a world's field has the channels that its rules name")
  }

  @steps += 1
  @move_to(field, :growth)
}

// Swaps in a field of the same size, such as a copy that has been painted on. Its creatures are
// matched with the present ones by overlap, as after a step.
pub fn World.replace_field(edit self, take field: Field) fails Problem {
  claim succeeds
    == (old field.grid == old @frame.field.grid
      and (old field).channels() == (old @frame.field).channels())
  claim if fails { identical(self, old self) }

  if field.grid != @frame.field.grid { fail :different_grid }
  if field.channels() != @frame.field.channels() { fail :different_channels }
  @move_to(field, :by_hand)
}

fn World.move_to(edit self, take field: Field, cause: Cause) {
  changes = @frame.move_to(field)
  @record(changes, cause)
}

fn World.record(edit self, take changes: List<Change>, cause: Cause) {
  for change in take changes { @events.push(Event { step: @steps, cause, change }) }

  living = Set.of(@frame.ids)
  for creature in @creatures {
    if not living.has(creature.id) { @tracks[creature.id].end(@steps) }
  }

  @creatures = List.filled_by(@frame.ids.size, blob => {
    measure(@frame.ids[blob], @steps, @frame.field, @frame.blobs.members[blob])
  })

  for creature in @creatures {
    if edit @tracks.get(creature.id) is some(track) {
      track.add(creature)
    } else {
      @tracks[creature.id] = Track.new(@frame.field.grid, creature)
    }
  }
}

// Frees the memory that a long run builds up. It drops the events and the tracks of the dead, and
// starts each living creature's track again from now. Identities and the step count carry on.
pub fn World.forget_history(edit self) {
  @events = []
  newest = @creatures.sorted_by(creature => creature.id)
  @tracks = Map.of(newest, creature => (creature.id, Track.new(@frame.field.grid, creature)))
}
