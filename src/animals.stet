// Follows the creatures that are heavy enough to be animals, as if the specks weren't there.
import ./blobs { Blobs }
import ./creature { Creature }
import ./family { Family }
import ./grid { Grid }
import ./history { AnimalEvent, are_births, changes_since, has_logged, is_history }
import ./identity { Roster, are_the_changes, changes_tie_overlaps, passes_on_identities }
import ./lineage { Cause, Id, Links, Succession, are_issued, overlaps }
import ./lists { are_rising }
import ./motion { Motion }
import ./problem { AnimalProblem }
import ./selection { Selection }
import ./track { Track, has_tracked, restart_tracks }

// A world's animals, past and present. Their identities are apart from the creatures'.
pub type Animals {
  pub readonly least_mass: F64,
  // In the order of their first cells, row by row.
  pub readonly living: List<Id> = [],
  // The tracks of the living and the dead, in the order of their identities.
  pub readonly tracks: Map<Id, Track> = Map(),
  // Oldest first.
  pub readonly events: List<AnimalEvent> = [],
  family: Family = Family.new(),
  // Which of the world's creatures the living animals are.
  internal readonly heavy: Selection,
  internal readonly next_id: Id = 0,
}
  claim @living.size == @heavy.blobs.size and are_issued(@living, @next_id)
  claim is_history(@events, @tracks, @living) and every id, _ in @tracks { id < @next_id }
  // The family agrees with the events.
  claim every parent: Id {
    every child: Id { @family.has_tie(parent, child) == @is_parent(parent, child) }
  }

// Whether one event is both the end of the parent and the beginning of the child.
spec fn Animals.is_parent(self, parent: Id, child: Id) -> Bool {
  any event in @events { event.change.ends(parent) and event.change.begins(child) }
}

// As they are before a world's first frame.
internal fn Animals.new(least_mass: F64) -> Animals {
  claim identical(result.least_mass, least_mass) and result.next_id == 0
  claim result.heavy.places.size == 0 and result.tracks.size == 0 and result.events.size == 0

  Animals { least_mass, heavy: Selection.of([]) }
}

// The track of an animal, living or dead.
pub fn Animals.track_of(self, id: Id) -> read Track fails AnimalProblem {
  claim succeeds == @tracks.has(id)
  claim if succeeds { identical(result, @tracks[id]) }

  @check_known(id)
  @tracks[id]
}

// The animals that it overlapped in the frame before it began. This list and the next three are in
// rising order, with no repeats.
pub fn Animals.parents_of(self, id: Id) -> List<Id> fails AnimalProblem {
  claim succeeds == @tracks.has(id)
  claim if succeeds {
    are_rising(result) and every other: Id { result.has(other) == @is_parent(other, id) }
  }

  @check_known(id)
  @family.parents_of(id)
}

pub fn Animals.children_of(self, id: Id) -> List<Id> fails AnimalProblem {
  claim succeeds == @tracks.has(id)
  claim if succeeds {
    are_rising(result) and every other: Id { result.has(other) == @is_parent(id, other) }
  }

  @check_known(id)
  @family.children_of(id)
}

pub fn Animals.ancestors_of(self, id: Id) -> List<Id> fails AnimalProblem {
  claim succeeds == @tracks.has(id)
  claim if succeeds {
    are_rising(result) and every other: Id {
      result.has(other)
        == (@is_parent(other, id) or any ancestor in result { @is_parent(other, ancestor) })
    }
  }

  // No animal is its own ancestor, and each can be asked about in turn.
  claim if succeeds {
    every ancestor in result { ancestor < id and @tracks.has(ancestor) }
  }

  @check_known(id)
  @family.ancestors_of(id)
}

pub fn Animals.descendants_of(self, id: Id) -> List<Id> fails AnimalProblem {
  claim succeeds == @tracks.has(id)
  claim if succeeds {
    are_rising(result) and every other: Id {
      result.has(other)
        == (@is_parent(id, other) or any descendant in result { @is_parent(descendant, other) })
    }
  }

  claim if succeeds {
    every descendant in result { descendant > id and @tracks.has(descendant) }
  }

  @check_known(id)
  @family.descendants_of(id)
}

// How it moved over the last steps of its track, or none if it has just one sighting.
pub fn Animals.motion_of(self, id: Id, steps: Int = 10) -> Motion? fails AnimalProblem {
  claim succeeds == (@tracks.has(id) and steps >= 1)
  claim if succeeds {
    moves = @tracks[id].sightings.size - 1
    if result is some(motion) {
      moves > 0 and motion.steps == min(steps, moves)
    } else {
      moves == 0
    }
  }

  if steps < 1 { fail :bad_steps }
  @track_of(id).motion(steps)
}

fn Animals.check_known(self, id: Id) fails AnimalProblem {
  if not @tracks.has(id) { fail :no_such_animal(id) }
}

// Which of a new frame's creatures are animals, who those are, and what became of the last ones.
internal data AnimalMatch { heavy: Selection, succession: Succession }

// Matches the animals among these creatures with the living. The links are from the last frame's
// creatures.
internal fn Animals.match_with(self, creatures: [Creature], links: Links) -> AnimalMatch {
  proved require @heavy.places.size == links.before.members.size
  proved require creatures.size == links.after.members.size

  claim @are_matched(result, creatures, links.before, links.after)

  heavy = Selection.of(creatures.map(creature => creature.mass >= @least_mass))
  succession = lineage.follow(links.among(@heavy, heavy), @living, @next_id)
  AnimalMatch { heavy, succession }
}

// The match has just the creatures that are heavy enough, and follows the rules of identity.
internal spec fn Animals.are_matched(
  self,
  matched: AnimalMatch,
  creatures: [Creature],
  before: Blobs,
  after: Blobs,
) -> Bool {
  Succession { ids, changes, next_id } = matched.succession
  roster = matched.roster(after)
  matched.heavy.places.size == creatures.size
    and (every blob, creature in creatures {
      (matched.heavy.places[blob] is not none) == (creature.mass >= @least_mass)
    })
    and ids.size == matched.heavy.blobs.size
    and are_issued(ids, next_id)
    and passes_on_identities(@roster(before), roster)
    and are_the_changes(changes, @roster(before), roster)
    and every change in changes { @living.size > 0 or change is :born(_) }
}

spec fn AnimalMatch.roster(self, blobs: Blobs) -> Roster {
  Roster { blobs: @heavy.applied_to(blobs), ids: @succession.ids, next_id: @succession.next_id }
}

// Moves on to the frame that was matched.
internal fn Animals.move_to(
  edit self,
  take matched: AnimalMatch,
  creatures: [Creature],
  links: Links,
  grid: Grid,
  step: Int,
  cause: Cause,
) {
  proved require @are_matched(matched, creatures, links.before, links.after)
  proved require every creature in creatures { creature.step == step }
  proved require every id in @living { 0 <= step - @tracks[id].latest().step <= 1 }
  proved require every _, track in @tracks { track.grid == grid }

  claim @are_up_to_date(creatures, grid)
  claim @follow_on(old self, links.before, links.after, step, cause)
  claim @descend_from(old self, links.before, links.after)
  claim @have_tracked(old self, creatures, grid, step)
  claim @events.size == (old @events).size + (old matched.succession.changes).size
  claim @living == old matched.succession.ids and identical(@heavy, old matched.heavy)
  claim if (old @living).size == 0 and (old @events).size == 0 {
    are_births(@events, @living, step, cause)
  }

  proof changes_tie_overlaps(
    matched.succession.changes,
    @roster(links.before),
    matched.roster(links.after),
  )
  AnimalMatch { heavy, succession: Succession { ids, changes, next_id } } = take matched
  @family.record(changes)
  sightings = heavy.blobs.map(blob => creatures[blob])
  history.record(edit @events, edit @tracks, @living, changes, ids, sightings, grid, step, cause)
  (@living, @heavy, @next_id) = (ids, heavy, next_id)
}

internal fn Animals.forget_history(edit self) {
  claim @have_forgotten(old self)

  @events = []
  @family = Family.new()
  restart_tracks(edit @tracks)
}

// Each creature that's heavy enough is exactly one living animal, and is that animal's latest
// sighting. No speck is any.
internal spec fn Animals.are_up_to_date(self, creatures: [Creature], grid: Grid) -> Bool {
  @heavy.places.size == creatures.size
    and (every blob, creature in creatures {
      (@heavy.places[blob] is not none) == (creature.mass >= @least_mass)
    })
    and (every place, id in @living {
      @tracks.get(id) is some(track) and identical(track.latest(), creatures[@heavy.blobs[place]])
    })
    and every _, track in @tracks { track.grid == grid }
}

// The creatures' rules for identities and events hold, of the two frames without their specks.
internal spec fn Animals.follow_on(
  self,
  earlier: Animals,
  before: Blobs,
  after: Blobs,
  step: Int,
  cause: Cause,
) -> Bool {
  identical(@least_mass, earlier.least_mass)
    and passes_on_identities(earlier.roster(before), @roster(after))
    and has_logged(earlier.events, @events, step, cause)
    and are_the_changes(
      changes_since(earlier.events, @events),
      earlier.roster(before),
      @roster(after),
    )
}

// A new animal's parents are the animals that it overlaps in the frame before.
internal spec fn Animals.descend_from(self, earlier: Animals, before: Blobs, after: Blobs) -> Bool {
  every b, child in @living {
    if not earlier.living.has(child) {
      (every parent: Id {
        earlier.living.has(parent) or not @family.has_tie(parent, child)
      })
        and every a, parent in earlier.living {
          @family.has_tie(parent, child)
            == overlaps(earlier.roster(before).blobs, a, @roster(after).blobs, b)
        }
    }
  }
}

spec fn Animals.roster(self, blobs: Blobs) -> Roster {
  Roster { blobs: @heavy.applied_to(blobs), ids: @living, next_id: @next_id }
}

internal spec fn Animals.have_tracked(
  self,
  earlier: Animals,
  creatures: [Creature],
  grid: Grid,
  step: Int,
) -> Bool {
  @heavy.places.size == creatures.size
    and has_tracked(
      earlier.tracks,
      @tracks,
      @living,
      @heavy.blobs.map(blob => creatures[blob]),
      grid,
      step,
    )
}

// None has come or gone, and each has its family and all of its sightings but the latest.
internal spec fn Animals.are_the_same_as(self, earlier: Animals) -> Bool {
  identical(@events, earlier.events)
    and (every id: Id { @living.has(id) == earlier.living.has(id) })
    and (every parent: Id {
      every child: Id {
        @family.has_tie(parent, child) == earlier.family.has_tie(parent, child)
      }
    })
    and every id in @living {
      earlier.tracks.get(id) is some(was)
        and @tracks[id].sightings.size == was.sightings.size
        and every at in 0..was.sightings.size - 1 {
          identical(@tracks[id].sightings[at], was.sightings[at])
        }
    }
}

// A change by hand that logs no event leaves every animal as it was, but for its latest sighting.
internal proof fn stay_the_same(
  earlier: Animals,
  later: Animals,
  before: Blobs,
  after: Blobs,
  old_creatures: [Creature],
  creatures: [Creature],
  grid: Grid,
  step: Int,
) {
  require later.follow_on(earlier, before, after, step, :by_hand)
  require later.have_tracked(earlier, creatures, grid, step)
  require later.events.size == earlier.events.size
  require earlier.are_up_to_date(old_creatures, grid)
  require every creature in old_creatures { creature.step == step }
  require every creature in creatures { creature.step == step }

  claim later.are_the_same_as(earlier)

  prove identical(later.events, earlier.events)
  prove every id: Id { later.living.has(id) == earlier.living.has(id) }
  prove every id in earlier.living { earlier.tracks[id].latest().step == step }
  prove every id in later.living { later.tracks[id].latest().step == step }
}

// The same animals are living, and nothing else is known of them but their latest sightings.
internal spec fn Animals.have_forgotten(self, earlier: Animals) -> Bool {
  identical(self, Animals { ..earlier, tracks: @tracks, events: [], family: @family })
    and every id, track in @tracks {
      earlier.tracks.get(id) is some(was) and track.begins_with(id, was.latest(), was.grid)
    }
}
