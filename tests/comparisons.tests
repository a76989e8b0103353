// Compares what a caller can see of a world with what the model expects.
import creatures { Creature, Field, Grid, Motion, Point, Stamp, Track, World }
import ./model {
  Model, all_cells, all_tied_to, center_of, ids_in, is_solid, keeping_only, partners, rounding,
  tied_to, with_stamp,
}

// Whether two points are the same, apart from rounding and whole laps of the grid.
fn are_same_place(grid: Grid, a: Point, b: Point) -> Bool {
  laps = [(a.x - b.x) / F64(grid.width), (a.y - b.y) / F64(grid.height)]
  laps.all(lap => lap.is_near(lap.round(), 1e-9))
}

fn expect_same_creatures(grid: Grid, actual: [Creature], expected: [Creature]) {
  expect actual.map(one => (one.id, one.step, one.area, one.channel_masses.size))
    == expected.map(one => (one.id, one.step, one.area, one.channel_masses.size))

  for at, creature in actual {
    expect 0.0 <= creature.center.x < F64(grid.width)
      and 0.0 <= creature.center.y < F64(grid.height)
    expect are_same_place(grid, creature.center, expected[at].center)
    expect creature.mass.is_near(expected[at].mass, 1e-9)
    for channel, mass in creature.channel_masses {
      expect mass.is_near(expected[at].channel_masses[channel], 1e-9)
    }
  }
}

// It starts at the first center, visits the others, and always goes the shorter way around.
fn expect_right_path(grid: Grid, track: Track) {
  path = track.path()
  expect path.size == track.sightings.size and path[0] == track.sightings[0].center
  for at in 1..path.size {
    expect are_same_place(grid, path[at], track.sightings[at].center)
    expect (path[at].x - path[at - 1].x).abs() <= F64(grid.width) / 2.0 + 1e-9
    expect (path[at].y - path[at - 1].y).abs() <= F64(grid.height) / 2.0 + 1e-9
  }
}

pub fn expect_agreement(world: World, model: Model) {
  grid = model.field.grid
  expect world.field() == model.field and world.steps == model.steps
  expect all_cells(grid).map(cell => world.creature_at(cell % grid.width, cell / grid.width))
    == model.owners
  expect world.events == model.events
  expect_same_creatures(grid, world.creatures, ids_in(model.owners).map(id => model.measured(id)))
  expect world.creatures.all(creature => world.tracks[creature.id].sightings.last() == creature)

  expect world.tracks.keys() == model.sightings.keys().sorted()
  for id, track in world.tracks {
    expect track.id == id
    expect track.ended_at == model.events.first_where(event => event.change.ends(id))?.step
    if model.events.first_where(event => event.change.begins(id)) is some(event) {
      expect track.sightings[0].step == event.step
    }

    expect_same_creatures(grid, track.sightings, model.sightings[id])
    expect_right_path(grid, track)
  }

  expect_same_animals(world, model)
}

fn expect_same_animals(world: World, model: Model) {
  (animals, expected) = (world.animals, model.animals)
  expect animals.living == ids_in(expected.owners) and animals.events == expected.events
  for id in animals.living { expect world.creature_of(id).id == model.creature_of(id).id }
  for id in ids_in(model.owners) {
    expect world.animal_of(id) == partners(id, model.owners, expected.owners).first()
  }

  expect animals.tracks.keys() == expected.sightings.keys().sorted()
  for id in 0..=expected.next_id {
    if not expected.sightings.has(id) {
      expect animals.parents_of(id) fails :no_such_animal(_)
      continue
    }

    track = animals.track_of(id)
    expect track.id == id
    expect track.ended_at == expected.events.first_where(event => event.change.ends(id))?.step
    expect_same_creatures(model.field.grid, track.sightings, expected.sightings[id])
    expect_right_path(model.field.grid, track)
    for steps in [1, 3] {
      expect_right_motion(animals.motion_of(id, steps), track.path(), steps)
    }

    (down, up) = (expected.ties, expected.ties.map(((parent, child)) => (child, parent)))
    expect animals.parents_of(id) == tied_to([id], up)
    expect animals.children_of(id) == tied_to([id], down)
    expect animals.ancestors_of(id) == all_tied_to(id, up)
    expect animals.descendants_of(id) == all_tied_to(id, down)
  }

  // With no specks, the two histories are the same.
  if expected.least_mass == 0.0 {
    expect animals.living == world.creatures.map(creature => creature.id)
    expect animals.events.map(event => (event.step, event.cause, event.change))
      == world.events.map(event => (event.step, event.cause, event.change))
  }
}

fn expect_right_motion(found: Motion?, path: [Point], steps: Int) {
  expect (found is none) == (path.size == 1)
  motion = found else return
  recent = path.last_items(steps + 1)
  used = recent.size - 1
  expect motion.steps == used
  expect (motion.velocity.x * F64(used)).is_near(recent[used].x - recent[0].x, 1e-9)
  expect (motion.velocity.y * F64(used)).is_near(recent[used].y - recent[0].y, 1e-9)
  expect (motion.heading is none) == (recent[used] == recent[0])

  // Going at that speed on that heading gives the velocity.
  heading = motion.heading else 0.0
  expect 0.0 <= heading < 360.0 and motion.speed >= 0.0
  expect (motion.speed * heading.to_radians().cos()).is_near(motion.velocity.x, 1e-9)
  expect (motion.speed * heading.to_radians().sin()).is_near(motion.velocity.y, 1e-9)
}

// The stamp has just what was taken, with the creature in one piece and the anchor at its center.
pub fn expect_right_stamp(stamp: Stamp, taken: Field, center: Point, threshold: F32) {
  expect with_stamp(keeping_only(taken, _ => false), stamp, center) == taken
  expect stamp.picture.mass().is_near(taken.mass(), 1e-9)

  // There's room here for any turn, so nothing wraps to close a tear.
  (room, middle) = (Field.new(26, 26, taken.channels()), Point { x: 13.25, y: 12.75 })
  for degrees in [0.0, 90.0] {
    placed = with_stamp(room, stamp.turned(degrees), middle)
    solid = all_cells(placed.grid).filter(cell => is_solid(placed, cell, threshold))
    landed = center_of(placed, solid, 1)
    expect max((landed.x - middle.x).abs(), (landed.y - middle.y).abs()) <= 0.5 + rounding
  }
}
