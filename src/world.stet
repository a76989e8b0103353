// Steps a field, and keeps up with the creatures in it.
import ./creature { Creature, measure }
import ./cutting { footprint, stamp_of }
import ./field { Field }
import ./frame { Frame }
import ./grid { Point }
import ./lineage { Change, Id }
import ./physics { Physics }
import ./problem { Problem }
import ./stamp { Stamp }
import ./track { Track }

// Enough for the soft edge of a creature whose ring has a radius of a dozen cells or so.
const default_margin = 3

// What led to an event: the starting field, a step, or a change made by hand between steps.
pub type Cause = start | growth | by_hand

// `step` is how many steps had been taken when the change was first seen.
pub data Event { step: Int, cause: Cause, change: Change }

pub Event is Shown {
  fn text(self) -> Text {
    "step {@step}: {@change}{if @cause is :by_hand { ", by hand" } else { "" }}"
  }
}

pub type World {
  physics: Physics,
  frame: Frame,
  // How many steps have been taken.
  pub readonly steps: Int = 0,
  // The living creatures, in the order of their first cells, row by row.
  pub readonly creatures: List<Creature> = [],
  // The tracks of the living and the dead, in the order of their identities.
  pub readonly tracks: Map<Id, Track> = Map(),
  // Oldest first.
  pub readonly events: List<Event> = [],
}

// A cell belongs to a creature if its channels add up to more than the threshold. Two such cells
// belong together if they're at most `link` columns and rows apart. With a link of 1 they have to
// touch, and a soft glider would then split at each speck that it sheds.
pub fn World.new(
  take physics: Physics,
  take field: Field,
  threshold: F32 = 0.1,
  link: Int = 2,
) -> World fails Problem {
  // Below 0, empty cells would make a creature that has no mass, and so no center.
  if not (threshold.is_finite() and threshold >= 0.0) { fail :bad_threshold }
  if link < 1 { fail :bad_link }

  // Any link that spans the grid joins the same cells.
  useful_link = min(link, max(field.grid.width, field.grid.height))
  physics.check_channels(field)
  (frame, changes) = Frame.first(field, threshold, useful_link)
  var world = World { physics, frame }
  world.record(changes, :start)
  world
}

pub fn World.field(self) -> read Field { @frame.field }

// The creature that has this cell, if there is one. Coordinates wrap.
pub fn World.creature_at(self, x: Int, y: Int) -> Id? { @frame.creature_at(x, y) }

pub fn World.step(edit self) {
  var field = copy @frame.field
  @physics.step(edit field) catch _ {
    panic("a world's field has the channels that its rules name")
  }

  @steps += 1
  @move_to(field, :growth)
}

// Swaps in a field of the same size, such as a copy that has been painted on. Its creatures are
// matched with the present ones by overlap, as after a step.
pub fn World.replace_field(edit self, take field: Field) fails Problem {
  claim succeeds
    == (old field.grid == old @frame.field.grid
      and (old field).channels() == (old @frame.field).channels())
  claim if fails { identical(self, old self) }

  if field.grid != @frame.field.grid { fail :different_grid }
  if field.channels() != @frame.field.channels() { fail :different_channels }
  @move_to(field, :by_hand)
}

// Copies a living creature, with its center as the anchor. A soft creature may not survive without
// the faint cells around it, so those within `margin` cells come too. Other creatures never do.
pub fn World.copy_out(self, id: Id, margin: Int = default_margin) -> Stamp fails Problem {
  @lift(id, margin).0
}

// Like copy_out, but it also empties the cells that it copied, so the creature dies.
pub fn World.cut(edit self, id: Id, margin: Int = default_margin) -> Stamp fails Problem {
  claim succeeds == ((old @frame.ids).has(id) and margin >= 0)
  claim if fails { identical(self, old self) }
  claim if succeeds { has_only_lost(old @frame, id, @frame.field) }

  (stamp, cells) = @lift(id, margin)
  var field = copy @frame.field
  field.erase(cells)
  @move_to(field, :by_hand)
  stamp
}

// The creature's cells are empty, and every other creature's are as they were.
spec fn has_only_lost(before: Frame, id: Id, after: Field) -> Bool {
  after.grid == before.field.grid
    and after.planes.size == before.field.planes.size
    and every channel, plane in after.planes {
      every cell, value in plane {
        if before.blobs.owners[cell] is some(blob) {
          value == if before.ids[blob] == id { 0.0 } else { before.field.planes[channel][cell] }
        }
      }
    }
}

// A creature's stamp, and the cells that it was made from.
fn World.lift(self, id: Id, margin: Int) -> (Stamp, List<Size>) fails Problem {
  blob = @frame.ids.find(id) else fail :no_such_creature(id)
  if margin < 0 { fail :bad_margin }
  cells = footprint(@frame, blob, margin)
  body = @frame.blobs.members[blob]
  (stamp_of(@frame.field, cells, body, @creatures[blob].center), cells)
}

// Places a stamp as Stamp.place_on does, and matches the creatures again.
pub fn World.place(edit self, stamp: Stamp, at: Point) fails Problem {
  claim if fails { identical(self, old self) }

  var field = copy @frame.field
  stamp.place_on(edit field, at)
  @move_to(field, :by_hand)
}

fn World.move_to(edit self, take field: Field, cause: Cause) {
  changes = @frame.move_to(field)
  @record(changes, cause)
}

fn World.record(edit self, take changes: List<Change>, cause: Cause) {
  for change in take changes { @events.push(Event { step: @steps, cause, change }) }

  living = Set.of(@frame.ids)
  for creature in @creatures {
    if not living.has(creature.id) { @tracks[creature.id].end(@steps) }
  }

  @creatures = List.filled_by(@frame.ids.size, blob => {
    measure(@frame.ids[blob], @steps, @frame.field, @frame.blobs.members[blob])
  })

  for creature in @creatures {
    if edit @tracks.get(creature.id) is some(track) {
      track.add(creature)
    } else {
      @tracks[creature.id] = Track.new(@frame.field.grid, creature)
    }
  }
}

// Frees the memory that a long run builds up. It drops the events and the tracks of the dead, and
// starts each living creature's track again from now. Identities and the step count carry on.
pub fn World.forget_history(edit self) {
  @events = []
  newest = @creatures.sorted_by(creature => creature.id)
  @tracks = Map.of(newest, creature => (creature.id, Track.new(@frame.field.grid, creature)))
}
