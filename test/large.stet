// Runs the shapes that would be slowest, or go deepest, on a grid of a million cells, the
// widest, deepest and longest histories of animals, and the largest and most frequent steerings.
import creatures { Field, Physics, World }

const side = 1024

fn painted(is_full: fn(Int, Int) -> Bool) -> Field {
  var field = Field.new(side, side)
  for y in 0..side {
    for x in 0..side {
      if is_full(x, y) { field.set(x, y, 1.0) }
    }
  }

  field
}

fn check(holds: Bool, what: Str) {
  if not holds { panic("it isn't so that {what}") }
}

fn main() {
  try_shapes()
  try_wide_family()
  try_deep_family()
  try_long_track()
  try_steering()
}

fn try_shapes() {
  var world = World.new(Physics.new([]), painted((_, _) => true))
  check(
    world.creatures.map(creature => creature.area) == [side * side],
    "a full field is one creature",
  )

  turned = world.copy_out(0).turned(45.0)
  check(turned.picture.mass().is_near(F64(side * side), 1.0), "a huge stamp keeps its mass")

  world.replace_field(painted((x, y) => x % 4 == 0 and y % 4 == 0))
  check(
    world.events[1].change is :split(0, children) and children.size == 65_536,
    "it splits into specks",
  )

  world.replace_field(painted((_, y) => y % 4 == 0))
  world.forget_history()
  world.replace_field(painted((x, _) => x % 4 == 0))
  check(world.events.size == 512 and world.creatures.size == 256, "every band splits and merges")

  // One thin line, which winds around the grid 128 times.
  helix = painted((x, y) => (y - x / 128).floor_mod(8) == 0)
  world.replace_field(helix)
  check(world.creatures.size == 1, "a helix is one creature")

  creature = world.creatures[0]
  stamp = world.cut(creature.id, margin: side)
  check(world.field().mass() == 0.0, "cutting it out leaves nothing")
  world.place(stamp, creature.center)
  check(world.field() == helix, "it can be put back")
}

fn try_wide_family() {
  full = painted((_, _) => true)
  var world = World.new(Physics.new([]), full, least_mass: 1.0)
  world.replace_field(painted((x, y) => x % 4 == 0 and y % 4 == 0))
  check(
    world.creatures.all(creature => (world.animal_of(creature.id) catch _ { none }) == creature.id),
    "each of a crowd is an animal",
  )

  world.replace_field(full)
  check(world.animals.parents_of(65_537).size == 65_536, "the crowd merges into one")
  check(world.animals.descendants_of(0).size == 65_537, "they all descend from the first")
}

fn bar(gap: F32) -> Field {
  Field.from_rows([[[1.0, 1.0, 1.0, gap, 1.0, 1.0, 1.0, 0.0]]])
}

fn try_deep_family() {
  var world = World.new(Physics.new([]), bar(1.0), link: 1, least_mass: 3.0)
  for _ in 0..200_000 {
    world.replace_field(bar(0.0))
    world.replace_field(bar(1.0))
  }

  began = Clock.monotonic()
  check(world.animals.ancestors_of(6000).size == 6000, "an early animal has all its ancestors")
  check(Clock.monotonic() - began < 1s, "they're found within a second")
  check(world.animals.ancestors_of(600_000).size == 600_000, "the last has all its ancestors")
}

// This would take many minutes if each answer went over the whole track.
fn try_long_track() {
  var world = World.new(Physics.new([]), bar(1.0), least_mass: 3.0)
  began = Clock.monotonic()
  for _ in 0..500_000 {
    world.step()
    check(world.animals.motion_of(0)?.speed == 0.0, "it stays still")
  }

  check(Clock.monotonic() - began < 60s, "its motion can be asked for at every step")
}

fn try_steering() {
  var world = World.new(Physics.new([]), painted((x, y) => x < 900 and y < 500))
  world.steer(0, 45.0, margin: Int.max_value())
  check(world.animals.living == [0], "a huge animal can be steered")

  world = World.new(Physics.new([]), painted((x, y) => x % 4 == 0 and y % 4 == 0), least_mass: 1.0)
  world.steer(40_000, 90.0)
  check(world.animals.events.size == 65_536, "one of a crowd can be steered")

  // The block's center is the grid's, so this turns the whole field.
  dusty = painted(
    (x, y) => (x % 4 == 0 and y % 4 == 0 and y < 400) or (500 <= x < 524 and 500 <= y < 524)
  )
  world = World.new(Physics.new([]), dusty)
  world.steer(0, 90.0, margin: Int.max_value())
  check(
    world.field() == painted((x, y) => dusty.planes[0][dusty.grid.cell_at(y, -1 - x)] > 0.0),
    "a margin can take a crowd of specks",
  )

  // This would take many minutes if each steering went over the whole history.
  world = World.new(Physics.new([]), bar(1.0), least_mass: 3.0)
  began = Clock.monotonic()
  for _ in 0..200_000 {
    world.step()
    world.steer(0, 180.0)
  }

  check(world.animals.track_of(0).sightings.size == 200_001, "it has a sighting for each step")
  check(Clock.monotonic() - began < 60s, "it can be steered at every step")
}
