// Paints fields, makes worlds that have no rules, and checks that a refused steering is harmless.
import creatures { Field, Id, Physics, World }

// Each is a column and a row.
pub type Cells = List<(Int, Int)>

pub fn row(y: Int, first: Int, last: Int) -> Cells {
  List.filled_by(last - first + 1, at => (first + at, y))
}

pub fn column(x: Int, first: Int, last: Int) -> Cells {
  List.filled_by(last - first + 1, at => (x, first + at))
}

pub fn block(left: Int, right: Int, top: Int, bottom: Int) -> Cells {
  List.filled_by(bottom - top + 1, at => top + at).flat_map(y => row(y, left, right))
}

// A field of one channel, in which these cells are 1 and all others are 0.
pub fn field_of(width: Int, height: Int, full: Cells) -> Field {
  with_shade(Field.new(width, height), 1.0, full)
}

// Gives these cells of the first channel this value.
pub fn with_shade(take field: Field, shade: F32, cells: Cells) -> Field {
  for (x, y) in cells { field.set(x, y, shade) }
  field
}

// The cells of the top row that are marked "#".
pub fn marked(marks: Str) -> Cells {
  row(0, 0, marks.size - 1).filter(((x, _)) => marks[x] == '#')
}

pub fn default_world(field: Field) -> World { World.new(Physics.new([]), field) }

// Here three full cells make an animal, and one empty cell parts two creatures.
pub fn small_scale_world(field: Field) -> World {
  World.new(Physics.new([]), field, link: 1, least_mass: 3.0)
}

// Steers as `world.steer` does. If that's refused, it expects that nothing has changed.
pub fn try_steering(edit world: World, animal: Id, degrees: F64, margin: Int? = none) {
  before = copy world
  {
    if margin is some(given) {
      world.steer(animal, degrees, given)
    } else {
      world.steer(animal, degrees)
    }
  } catch refusal {
    expect_unchanged(world, before)
    fail refusal
  }
}

fn expect_unchanged(world: World, before: World) {
  expect world.field() == before.field() and world.steps == before.steps
  expect world.creatures == before.creatures and world.events == before.events
  expect world.animals.living == before.animals.living
  expect world.animals.events == before.animals.events
  expect world.tracks.values().map(track => track.sightings)
    == before.tracks.values().map(track => track.sightings)
  expect world.animals.tracks.values().map(track => track.sightings)
    == before.animals.tracks.values().map(track => track.sightings)
}
