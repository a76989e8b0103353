// Steps a field, and keeps up with the creatures in it.
part steering

import ./animals { AnimalMatch, Animals, stay_the_same }
import ./creature { Creature, measure }
import ./cutting { Barrier, Cutout, Margin, has_lost_reach, others_live_on }
import ./field { Field, have_same_values }
import ./frame { Frame, Transition }
import ./grid { Point }
import ./history { Event, are_births, changes_since, has_logged, is_history }
import ./identity { are_the_changes, passes_on_identities }
import ./lineage { Cause, Change, Id }
import ./physics { Physics }
import ./problem { AnimalProblem, Problem }
import ./selection { Selection }
import ./stamp { Stamp }
import ./track { Track, has_tracked, restart_tracks }

// Enough for the soft edge of a creature whose ring has a radius of a dozen cells or so.
const default_margin = 3

pub type World {
  physics: Physics,
  frame: Frame,
  // How many steps have been taken.
  pub readonly steps: Int = 0,
  // The living creatures, in the order of their first cells, row by row.
  pub readonly creatures: List<Creature> = [],
  // The tracks of the living and the dead, in the order of their identities.
  pub readonly tracks: Map<Id, Track> = Map(),
  // Oldest first.
  pub readonly events: List<Event> = [],
  // A second history, which leaves out the specks.
  pub readonly animals: Animals,
}
  claim @frame.threshold >= 0.0 and @physics.suits(@frame.field.planes.size)
  claim are_measured(@creatures, @frame, @steps)
  claim is_history(@events, @tracks, @frame.ids)
  claim every id, track in @tracks { id < @frame.next_id and track.grid == @frame.field.grid }
  // A living creature's latest sighting is that creature.
  claim every creature in @creatures {
    @tracks.get(creature.id) is some(track) and identical(track.latest(), creature)
  }
  claim every id, track in @tracks {
    every sighting in track.sightings { sighting.id == id }
  }
  claim every at, event in @events {
    event.step <= @steps and (at == 0 or @events[at - 1].step <= event.step)
  }
  claim @animals.are_up_to_date(@creatures, @frame.field.grid)
  // A method that's added later can't change the creatures without the events either.
  claim every pub method except [forget_history] {
    identical(self, old self)
      or has_moved_on(old self, self, :growth)
      or has_moved_on(old self, self, :by_hand)
  }

// A cell belongs to a creature if its channels add up to more than the threshold. Two such cells
// belong together if they're at most `link` columns and rows apart. With a link of 1 they have to
// touch, and a soft glider would then split at each speck that it sheds. A creature whose mass is
// at least `least_mass` is an animal.
pub fn World.new(
  take physics: Physics,
  take field: Field,
  threshold: F32 = 0.1,
  link: Int = 2,
  least_mass: F64 = 10.0,
) -> World fails Problem {
  claim succeeds
    == (threshold.is_finite()
      and threshold >= 0.0
      and link >= 1
      and least_mass.is_finite()
      and least_mass >= 0.0
      and (old physics).suits((old field).channels()))
  claim if succeeds {
    identical(result.field(), old field)
      and identical(result.physics, old physics)
      and identical(result.frame.threshold, threshold)
      and identical(result.animals.least_mass, least_mass)
      and result.steps == 0
  }

  // The world's link joins just the cells that the given one does.
  claim if succeeds {
    grid = result.frame.field.grid
    every a in 0..grid.size() {
      every b in 0..grid.size() {
        grid.are_near(a, b, result.frame.link) == grid.are_near(a, b, link)
      }
    }
  }

  claim if succeeds { are_births(result.events, result.frame.ids, 0, :start) }
  claim if succeeds {
    are_births(result.animals.events, result.animals.living, 0, :start)
  }

  // Below 0, empty cells would make a creature that has no mass, and so no center.
  if not (threshold.is_finite() and threshold >= 0.0) { fail :bad_threshold }
  if link < 1 { fail :bad_link }
  if not (least_mass.is_finite() and least_mass >= 0.0) { fail :bad_least_mass }

  // Any link that spans the grid joins the same cells.
  useful_link = min(link, max(field.grid.width, field.grid.height))
  physics.check_channels(field)
  Transition { frame, changes, links } = Frame.first(field, threshold, useful_link)
  creatures = creatures_in(frame, 0)
  var events = List<Event>(), tracks = Map<Id, Track>()
  history.record(
    edit events,
    edit tracks,
    [],
    changes,
    frame.ids,
    creatures,
    frame.field.grid,
    0,
    :start,
  )
  var animals = Animals.new(least_mass)
  animals.move_to(
    animals.match_with(creatures, links),
    creatures,
    links,
    frame.field.grid,
    0,
    :start,
  )
  World { physics, frame, creatures, tracks, events, animals }
}

pub fn World.field(self) -> read Field { @frame.field }

// The creature that has this cell, if there is one. Coordinates wrap.
pub fn World.creature_at(self, x: Int, y: Int) -> Id? {
  spec cell = @frame.field.grid.cell_at(x, y)

  claim (result is not none) == (@field().totals()[cell] > @frame.threshold)
  claim every blob, creature in @creatures {
    (result == creature.id) == @frame.blobs.members[blob].has(cell)
  }

  claim if result is some(id) { @creatures.any(creature => creature.id == id) }

  @frame.creature_at(x, y)
}

// A living creature's animal, or none if it's a speck.
pub fn World.animal_of(self, creature: Id) -> Id? fails Problem {
  claim succeeds == @creatures.any(each => each.id == creature)
  claim every each in @creatures {
    if succeeds and each.id == creature {
      (result is not none) == (each.mass >= @animals.least_mass)
    }
  }

  // It's the one living animal whose present creature this is.
  claim if succeeds and result is some(animal) { @animals.living.has(animal) }
  claim every animal in @animals.living {
    if succeeds {
      (result == animal) == (@animals.tracks[animal].latest().id == creature)
    }
  }

  blob = @frame.ids.find(creature) else fail :no_such_creature(creature)
  @animals.living[try @animals.heavy.places[blob]]
}

// The creature that a living animal is now. That creature's `id` is the one to cut or copy it by.
pub fn World.creature_of(self, animal: Id) -> Creature fails AnimalProblem {
  claim succeeds == @animals.living.has(animal)
  claim if succeeds { identical(result, @animals.tracks[animal].latest()) }
  claim if succeeds {
    result.mass >= @animals.least_mass
      and any creature in @creatures { identical(creature, result) }
  }

  place = @animals.living.find(animal) else fail :no_living_animal(animal)
  @creatures[@animals.heavy.blobs[place]]
}

pub fn World.step(edit self) {
  claim has_moved_on(old self, self, :growth)

  var field = copy @frame.field
  @physics.step(edit field) catch _ {
    panic("a world's field has the channels that its rules name")
  }

  @move_to(field, :growth)
}

// Swaps in a field of the same size, such as a copy that has been painted on. Its creatures are
// matched with the present ones by overlap, as after a step.
pub fn World.replace_field(edit self, take field: Field) fails Problem {
  claim succeeds
    == (old field.grid == old @frame.field.grid
      and (old field).channels() == (old @frame.field).channels())
  claim if fails { identical(self, old self) }
  claim if succeeds {
    identical(@field(), old field) and has_moved_on(old self, self, :by_hand)
  }

  if field.grid != @frame.field.grid { fail :different_grid }
  if field.channels() != @frame.field.channels() { fail :different_channels }
  @move_to(field, :by_hand)
}

// Copies a living creature, with its center as the anchor. A soft creature may not survive without
// the faint cells around it, so those within `margin` cells come too. Other creatures never do.
pub fn World.copy_out(self, id: Id, margin: Int = default_margin) -> Stamp fails Problem {
  claim succeeds == (@frame.ids.has(id) and margin >= 0)

  @cutout(id, margin, :creatures).stamp
}

// Like copy_out, but it also empties the cells that it copied, so the creature dies.
pub fn World.cut(edit self, id: Id, margin: Int = default_margin) -> Stamp fails Problem {
  claim succeeds == ((old @frame.ids).has(id) and margin >= 0)
  claim if fails { identical(self, old self) }
  claim if succeeds {
    has_lost_reach(old @frame, id, margin, :creatures, @frame.field)
  }

  // Every other creature lives on with the same cells, and nothing happens but this one's death.
  claim if succeeds { others_live_on(old @frame, id, @frame) }
  claim if succeeds {
    @events.size > (old @events).size
      and every event in @events[(old @events).size..] { event.change == :died(id) }
  }

  claim if succeeds { has_moved_on(old self, self, :by_hand) }

  Cutout { stamp, cells } = @cutout(id, margin, :creatures)
  var field = copy @frame.field
  field.erase(cells)
  @move_to(field, :by_hand)
  proof cutting.is_harmless(old @frame, id, margin, @frame, changes_since(old @events, @events))
  stamp
}

// A living creature and its margin, with its center as the anchor.
fn World.cutout(self, id: Id, margin: Int, barrier: Barrier) -> Cutout fails Problem {
  blob = @frame.ids.find(id) else fail :no_such_creature(id)
  if margin < 0 { fail :bad_margin }
  Margin { frame: @frame, blob, width: margin, barrier }.cutout(@creatures[blob].center)
}

// Places a stamp as Stamp.place_on does, and matches the creatures again.
pub fn World.place(edit self, stamp: Stamp, at: Point) fails Problem {
  claim if fails { identical(self, old self) }
  claim succeeds == stamp.fits(old @frame.field, at)
  claim if succeeds { stamp.is_placed(at, old @frame.field, @field()) }
  claim if succeeds { has_moved_on(old self, self, :by_hand) }

  var field = copy @frame.field
  stamp.place_on(edit field, at)
  @move_to(field, :by_hand)
}

fn World.move_to(edit self, take field: Field, cause: Cause) {
  proved require field.grid == @frame.field.grid and field.channels() == @frame.field.channels()

  claim identical(@frame.field, old field)
  claim has_moved_on(old self, self, cause)

  @adopt(@foresee(field, cause))
}

// All that a new field would make of the creatures and the animals. It holds no history, so the
// time that it takes to work out doesn't grow as a world runs.
type Outcome {
  step: Int,
  cause: Cause,
  transition: Transition,
  creatures: List<Creature>,
  animals: AnimalMatch,
}

// Only growth takes a step.
fn World.foresee(self, take field: Field, cause: Cause) -> Outcome {
  proved require field.grid == @frame.field.grid and field.channels() == @frame.field.channels()

  claim identical(result.transition.frame.field, old field) and result.cause == cause
  claim @leads_to(result)

  step = if cause is :growth { @steps + 1 } else { @steps }
  transition = @frame.followed_by(field)
  creatures = creatures_in(transition.frame, step)
  animals = @animals.match_with(creatures, transition.links)
  Outcome { step, cause, transition, creatures, animals }
}

// The outcome follows from this world as it is now.
spec fn World.leads_to(self, outcome: Outcome) -> Bool {
  Transition { frame, changes, links } = outcome.transition
  outcome.step == @steps + (if outcome.cause is :growth { 1 } else { 0 })
    and frame.field.grid == @frame.field.grid
    and frame.field.planes.size == @frame.field.planes.size
    and identical(frame.threshold, @frame.threshold)
    and frame.link == @frame.link
    and passes_on_identities(@frame.roster(), frame.roster())
    and are_the_changes(changes, @frame.roster(), frame.roster())
    and identical(links.before, @frame.blobs)
    and identical(links.after, frame.blobs)
    and are_measured(outcome.creatures, frame, outcome.step)
    and @animals.are_matched(outcome.animals, outcome.creatures, links.before, links.after)
}

// Every change of field comes through here.
fn World.adopt(edit self, take outcome: Outcome) {
  proved require @leads_to(outcome)

  claim identical(@frame, old outcome.transition.frame)
    and identical(@creatures, old outcome.creatures)
  claim identical(@animals.heavy, old outcome.animals.heavy)
    and @animals.living == old outcome.animals.succession.ids
  claim has_moved_on(old self, self, old outcome.cause)
  claim @animals.events.size
    == (old @animals.events).size + (old outcome.animals.succession.changes).size

  Outcome { step, cause, transition, creatures, animals } = take outcome
  Transition { frame, changes, links } = take transition
  grid = frame.field.grid
  history.record(
    edit @events,
    edit @tracks,
    @frame.ids,
    changes,
    frame.ids,
    creatures,
    grid,
    step,
    cause,
  )
  @animals.move_to(animals, creatures, links, grid, step, cause)
  (@steps, @frame, @creatures) = (step, frame, creatures)
}

// All that happens to a world when its field changes.
spec fn has_moved_on(before: World, after: World, cause: Cause) -> Bool {
  after.steps == before.steps + (if cause is :growth { 1 } else { 0 })
    and identical(after.physics, before.physics)
    and identical(after.frame.threshold, before.frame.threshold)
    and after.frame.field.grid == before.frame.field.grid
    and after.frame.link == before.frame.link
    and passes_on_identities(before.frame.roster(), after.frame.roster())
    and has_logged(before.events, after.events, after.steps, cause)
    and are_the_changes(
      changes_since(before.events, after.events),
      before.frame.roster(),
      after.frame.roster(),
    )
    and has_tracked(
      before.tracks, after.tracks, after.frame.ids, after.creatures, after.frame.field.grid,
      after.steps,
    )
    and after.animals.follow_on(
      before.animals, before.frame.blobs, after.frame.blobs, after.steps, cause,
    )
    and after.animals.descend_from(before.animals, before.frame.blobs, after.frame.blobs)
    and after.animals.have_tracked(
      before.animals, after.creatures, after.frame.field.grid, after.steps,
    )
}

fn creatures_in(frame: Frame, step: Int) -> List<Creature> {
  claim are_measured(result, frame, step)

  List.filled_by(frame.ids.size, blob => {
    measure(frame.ids[blob], step, frame.field, frame.blobs.members[blob], frame.link)
  })
}

// There's a creature for each blob, with its identity, and it was measured from that blob's cells.
spec fn are_measured(creatures: [Creature], frame: Frame, step: Int) -> Bool {
  creatures.size == frame.ids.size and every blob, creature in creatures {
    cells = frame.blobs.members[blob]
    creature.id == frame.ids[blob]
      and creature.step == step
      and creature.area == cells.size
      and identical(creature, measure(creature.id, step, frame.field, cells, frame.link))
  }
}

// Frees the memory that a long run builds up. It drops the events and the tracks of the dead, and
// starts each living creature's track again from now. It does the same for the animals, and drops
// their family ties. Identities and the step count carry on.
pub fn World.forget_history(edit self) {
  claim identical(self, World { ..old self, events: [], tracks: @tracks, animals: @animals })
  claim every _, track in @tracks { track.ended_at is none and track.sightings.size == 1 }
  claim @animals.have_forgotten(old @animals)

  @events = []
  restart_tracks(edit @tracks)
  @animals.forget_history()
}
