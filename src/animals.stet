// Follows the creatures that are heavy enough to be animals, as if the specks weren't there.
import ./creature { Creature }
import ./family { Family }
import ./grid { Grid }
import ./lineage { Cause, Change, Id, Links, are_issued }
import ./motion { Motion }
import ./problem { AnimalProblem }
import ./selection { Selection }
import ./track { Track, restart_tracks, update_tracks }

// Like an Event, but the identities in its change are animals'.
pub data AnimalEvent { step: Int, cause: Cause, change: Change }

pub AnimalEvent is Shown {
  fn text(self) -> Text {
    noun = if @change is :merged(_, _) { "animals" } else { "animal" }
    "step {@step}: {noun} {@change}{if @cause is :by_hand { ", by hand" } else { "" }}"
  }
}

// A world's animals, past and present. Their identities are apart from the creatures'.
pub type Animals {
  pub readonly least_mass: F64,
  // In the order of their first cells, row by row.
  pub readonly living: List<Id> = [],
  // The tracks of the living and the dead, in the order of their identities.
  pub readonly tracks: Map<Id, Track> = Map(),
  // Oldest first.
  pub readonly events: List<AnimalEvent> = [],
  family: Family = Family.new(),
  // Which of the world's creatures the living animals are.
  internal readonly heavy: Selection,
  internal readonly next_id: Id = 0,
}
  claim @living.size == @heavy.blobs.size and are_issued(@living, @next_id)

// As they are before a world's first frame.
internal fn Animals.new(least_mass: F64) -> Animals {
  Animals { least_mass, heavy: Selection.of([]) }
}

// The track of an animal, living or dead.
pub fn Animals.track_of(self, id: Id) -> read Track fails AnimalProblem {
  @check_known(id)
  @tracks[id]
}

// The animals that it overlapped in the frame before it began. This list and the next three are in
// rising order, with no repeats.
pub fn Animals.parents_of(self, id: Id) -> List<Id> fails AnimalProblem {
  @check_known(id)
  @family.parents_of(id)
}

pub fn Animals.children_of(self, id: Id) -> List<Id> fails AnimalProblem {
  @check_known(id)
  @family.children_of(id)
}

pub fn Animals.ancestors_of(self, id: Id) -> List<Id> fails AnimalProblem {
  @check_known(id)
  @family.ancestors_of(id)
}

pub fn Animals.descendants_of(self, id: Id) -> List<Id> fails AnimalProblem {
  @check_known(id)
  @family.descendants_of(id)
}

// How it moved over the last steps of its track, or none if it has just one sighting.
pub fn Animals.motion_of(self, id: Id, steps: Int = 10) -> Motion? fails AnimalProblem {
  if steps < 1 { fail :bad_steps }
  @track_of(id).motion(steps)
}

fn Animals.check_known(self, id: Id) fails AnimalProblem {
  if not @tracks.has(id) { fail :no_such_animal(id) }
}

// Moves on to a frame that has these creatures. The links are from the last frame's creatures.
internal fn Animals.move_to(
  edit self,
  creatures: [Creature],
  links: Links,
  grid: Grid,
  step: Int,
  cause: Cause,
) {
  heavy = Selection.of(creatures.map(creature => creature.mass >= @least_mass))
  succession = lineage.follow(links.among(@heavy, heavy), @living, @next_id)
  for change in succession.changes {
    @family.record(change)
    @events.push(AnimalEvent { step, cause, change })
  }

  sightings = heavy.blobs.map(blob => creatures[blob])
  update_tracks(edit @tracks, @living, succession.ids, sightings, grid, step)
  (@living, @heavy, @next_id) = (succession.ids, heavy, succession.next_id)
}

internal fn Animals.forget_history(edit self) {
  @events = []
  @family = Family.new()
  restart_tracks(edit @tracks)
}
