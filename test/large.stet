// Runs the shapes that would be slowest, or go deepest, on a grid of a million cells.
import creatures { Field, Physics, World }

const side = 1024

fn painted(is_full: fn(Int, Int) -> Bool) -> Field {
  var field = Field.new(side, side)
  for y in 0..side {
    for x in 0..side {
      if is_full(x, y) { field.set(x, y, 1.0) }
    }
  }

  field
}

fn check(holds: Bool, what: Str) {
  if not holds { panic("it isn't so that {what}") }
}

fn main() {
  var world = World.new(Physics.new([]), painted((_, _) => true))
  check(
    world.creatures.map(creature => creature.area) == [side * side],
    "a full field is one creature",
  )

  turned = world.copy_out(0).turned(45.0)
  check(turned.picture.mass().is_near(F64(side * side), 1.0), "a huge stamp keeps its mass")

  world.replace_field(painted((x, y) => x % 4 == 0 and y % 4 == 0))
  check(
    world.events[1].change is :split(0, children) and children.size == 65_536,
    "it splits into specks",
  )

  world.replace_field(painted((_, y) => y % 4 == 0))
  world.forget_history()
  world.replace_field(painted((x, _) => x % 4 == 0))
  check(world.events.size == 512 and world.creatures.size == 256, "every band splits and merges")

  // One thin line, which winds around the grid 128 times.
  helix = painted((x, y) => (y - x / 128).floor_mod(8) == 0)
  world.replace_field(helix)
  check(world.creatures.size == 1, "a helix is one creature")

  creature = world.creatures[0]
  stamp = world.cut(creature.id, margin: side)
  check(world.field().mass() == 0.0, "cutting it out leaves nothing")
  world.place(stamp, creature.center)
  check(world.field() == helix, "it can be put back")
}
