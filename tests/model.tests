// Checks a world against SPEC.md's own words, using only what a caller can see.
import creatures { Change, Field, Id, Physics, Ring, Rule, World }
import random

const width = 7
const height = 5

fn owners(world: World) -> List<Id?> {
  List.filled_by(width * height, cell => world.creature_at(cell % width, cell / width))
}

fn total_at(field: Field, cell: Int) -> F32 {
  field.get(cell % width, cell / width, 0) + field.get(cell % width, cell / width, 1)
}

// The creatures of another frame that share a cell with this one.
fn partners(id: Id, frame: [Id?], other: [Id?]) -> List<Id> {
  var found = List<Id>()
  for cell, owner in frame {
    if owner == id and other[cell] is some(partner) { found.push_unique(partner) }
  }

  found.sorted()
}

fn ids_in(frame: [Id?]) -> Set<Id> { Set.of(frame.filter_map(owner => owner)) }

fn expected_changes(before: [Id?], after: [Id?]) -> List<Change> {
  var changes = List<Change>()
  for id in ids_in(before) {
    children = partners(id, before, after)
    if children.size == 0 { changes.push(:died(id)) }
    if children.size > 1 { changes.push(:split(id, children)) }
  }

  for id in ids_in(after) {
    parents = partners(id, after, before)
    if parents.size == 0 { changes.push(:born(id)) }
    if parents.size > 1 { changes.push(:merged(parents, id)) }
  }

  changes
}

fn with_sorted_ids(change: Change) -> Change {
  match change {
    :split(parent, children) => :split(parent, children.sorted())
    :merged(parents, child) => :merged(parents.sorted(), child)
    else => change
  }
}

fn scribbled(field: Field, edit rng: random.Rng) -> Field {
  var painted = copy field
  for _ in 0..rng.below(12) {
    painted.set(rng.below(width), rng.below(height), F32(rng.float()), rng.below(2))
  }

  painted
}

test "identities, events, masses and tracks follow from the cells" (seed: u32) {
  var rng = random.new(seed)
  rule = Rule { ring: Ring { radius: 2.0 }, growth: :bell(0.2, 0.05) }
  physics = Physics.new([rule, Rule { ..rule, target: 1 }], 0.4)
  var world =
    World.new(physics, Field.new(width, height, 2), threshold: 0.5, link: 1 + rng.below(2))
  var ever_seen = Set<Id>()
  for _ in 0..30 {
    before = owners(world)
    logged = world.events.size
    if rng.chance(0.5) {
      world.step()
    } else {
      world.replace_field(scribbled(world.field(), edit rng))
    }

    after = owners(world)

    for cell, owner in after {
      expect (owner is not none) == (total_at(world.field(), cell) > 0.5)
    }

    expect world.events[logged..].map(event => with_sorted_ids(event.change))
      == expected_changes(before, after)
    expect world.events[logged..].all(event => event.step == world.steps)
    expect world.creatures.map(creature => creature.id) == ids_in(after).keys()

    for creature in world.creatures {
      parents = partners(creature.id, after, before)
      is_one_to_one = parents.size == 1 and partners(parents[0], before, after).size == 1
      expect if is_one_to_one { creature.id == parents[0] } else { not ever_seen.has(creature.id) }
      ever_seen.add(creature.id)

      var mass = 0.0
      for cell, owner in after {
        if owner == creature.id { mass += total_at(world.field(), cell) }
      }

      expect creature.mass.is_near(mass, 1e-5)
        and creature.area == after.count(owner => owner == creature.id)
      expect 0.0 <= creature.center.x < F64(width) and 0.0 <= creature.center.y < F64(height)
      expect world.tracks[creature.id].sightings.last() == creature
    }

    expect world.tracks.keys() == ever_seen.keys().sorted()
    for id, track in world.tracks {
      expect track.ended_at == world.events.first_where(event => event.change.ends(id))?.step
      expect track.sightings[0].step
        == world.events.first_where(event => event.change.begins(id))?.step
    }
  }
}

test "a cut takes just what it returns, and can be put back exactly" (seed: u32) {
  var rng = random.new(seed), field = Field.new(width, height, 2)
  for _ in 0..3 { field = scribbled(field, edit rng) }
  var world = World.new(Physics.new([]), field, threshold: 0.5, link: 1 + rng.below(2))
  creature = rng.choice(world.creatures) else return
  others = world.creatures.filter(other => other.id != creature.id)

  stamp = world.cut(creature.id, margin: rng.below(4))
  expect world.creatures == others
  expect (world.field().mass() + stamp.picture.mass()).is_near(field.mass(), 1e-9)

  world.place(stamp, creature.center)
  expect world.field() == field
}
