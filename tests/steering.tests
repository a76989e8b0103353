// Steers animals on fields that have no rules.
import creatures { AnimalEvent, AnimalProblem, Field, Physics, Problem, Stamp, World }
import random
import ./helpers {
  Cells, block, column, default_world, field_of, row, small_scale_world, try_steering, with_shade,
}

test "a steered animal turns clockwise, with no step and no event" {
  start = row(5, 5, 9) + [(7, 6)]
  (degrees, cells) = each(
    (90.0, column(7, 3, 7) + [(6, 5)]),
    (-90.0, column(7, 3, 7) + [(8, 5)]),
    (0.0, start),
    (360.0, start),
  )

  var world = small_scale_world(field_of(20, 10, start))
  world.steer(0, degrees)
  expect world.field() == field_of(20, 10, cells) and world.steps == 0
  expect world.animals.living == [0] and world.creature_of(0).id == 0
  expect world.animals.track_of(0).sightings == [world.creature_of(0)]
  expect world.events.map(event => event.change) == [:born(0)]
  expect world.animals.events.map(event => event.change) == [:born(0)]
}

test "an animal can be steered across both edges" {
  var world = small_scale_world(field_of(20, 10, row(0, 18, 19) + row(0, 0, 2)))
  world.steer(0, 90.0)
  expect world.field() == field_of(20, 10, column(0, 8, 9) + column(0, 0, 2))
  expect world.animals.living == [0]
}

test "a steered animal keeps its track and its family, and the others are left alone" {
  others = row(0, 0, 0) + row(5, 2, 6)
  var world = small_scale_world(field_of(20, 10, others + row(5, 7, 12)))
  world.step()
  world.replace_field(field_of(20, 10, others + row(5, 8, 12)))
  for _ in 0..2 { world.step() }
  expect world.animals.events[1].change == :split(0, [1, 2]) and world.creature_of(2).id == 3

  before = copy world
  world.steer(2, 90.0)
  expect world.field() == field_of(20, 10, others + column(10, 3, 7))
  expect world.animals.track_of(2).sightings
    == before.animals.track_of(2).sightings[..2] + [world.creature_of(2)]
  expect world.animals.parents_of(2) == [0] and world.animals.living == [2, 1]
  expect world.creature_of(1) == before.creature_of(1) and world.creatures[0] == before.creatures[0]
  expect world.events == before.events and world.animals.events == before.animals.events
}

test "the faint cells within the margin turn too" {
  start = with_shade(field_of(20, 10, row(5, 4, 8)), 0.05, [(10, 5)])
  var world = small_scale_world(start), narrow = small_scale_world(start)
  world.steer(0, 90.0)
  narrow.steer(0, 90.0, margin: 1)
  expect world.field() == with_shade(field_of(20, 10, column(6, 3, 7)), 0.05, [(6, 9)])
  expect narrow.field() == with_shade(field_of(20, 10, column(6, 3, 7)), 0.05, [(10, 5)])
}

test "the margin is 6 unless it's given" {
  var world = small_scale_world(with_shade(field_of(20, 10, row(5, 4, 8)), 0.05, row(5, 14, 15)))
  world.steer(0, 180.0)
  expect world.field() == with_shade(field_of(20, 10, row(5, 4, 8)), 0.05, [(18, 5), (15, 5)])
}

test "steering takes a living animal, a finite angle and a margin that isn't negative" {
  var world = small_scale_world(field_of(20, 10, row(5, 5, 9) + [(7, 6)]))
  expect try_steering(edit world, 9, 90.0) fails :no_living_animal(9)
  expect try_steering(edit world, 0, each(F64.nan(), F64.infinity())) fails :bad_angle
  expect try_steering(edit world, 0, 90.0, margin: -1) fails :bad_margin

  _ = world.cut(0)
  expect try_steering(edit world, 0, 90.0) fails :no_living_animal(0)
}

test "a steering is refused for its animal, then for its margin, and then for its angle" {
  var world = default_world(field_of(64, 64, row(30, 20, 30)))
  expect try_steering(edit world, 9, F64.nan(), margin: -1) fails :no_living_animal(9)
  expect try_steering(edit world, 0, F64.nan(), margin: -1) fails :bad_margin
  expect try_steering(edit world, 0, F64.nan(), margin: 6) fails :bad_angle
  expect "{AnimalProblem.no_living_animal(9)}" == "there is no living animal 9"
  expect "{Problem.bad_margin}" == "a margin can't be negative"
  expect "{Problem.bad_angle}" == "an angle must be finite"
}

test "an animal that's steered just after a forgotten history has one sighting, and no event" {
  var world = default_world(field_of(64, 64, row(30, 20, 30)))
  for _ in 0..3 { world.step() }
  world.forget_history()
  world.steer(0, 90.0)
  expect world.field() == field_of(64, 64, column(25, 25, 35))
  expect world.events.is_empty() and world.animals.events.is_empty()
  expect world.animals.track_of(0).sightings.map(seen => seen.step) == [3]
  expect world.animals.motion_of(0) is none

  world.step()
  motion = world.animals.motion_of(0) else panic("it has two sightings")
  expect motion.steps == 1 and motion.speed == 0.0 and motion.heading is none
}

test "an animal that's steered into a speck swallows it, and is the same animal" {
  var world = small_scale_world(field_of(20, 10, row(5, 5, 9) + [(7, 8)]))
  world.steer(0, 90.0, margin: 2)
  expect world.field() == field_of(20, 10, column(7, 3, 8))
  expect "{world.events[2]}" == "step 0: [0, 1] merged into 2, by hand"
  expect world.creature_of(0).id == 2 and world.animals.events.size == 1
}

test "an animal can't be steered into another" {
  var world = small_scale_world(field_of(20, 10, row(5, 5, 9) + row(8, 6, 8)))
  expect try_steering(edit world, 0, 90.0) fails :would_merge([0, 1])
  expect "{Problem.would_merge([0, 1])}" == "steering would merge animals [0, 1]"
}

test "an animal can't be steered if the blur would leave it too light" {
  var world =
    World.new(Physics.new([]), field_of(20, 10, row(5, 5, 7)), threshold: 0.3, least_mass: 3.0)
  expect try_steering(edit world, 0, 45.0) fails :would_die(0)
  expect "{Problem.would_die(0)}"
    == "steering would leave animal 0 too light, or on none of its old cells"
}

test "an animal can't be steered onto none of its old cells" {
  var world = World.new(Physics.new([]), field_of(20, 10, [(5, 5), (7, 5)]), least_mass: 2.0)
  expect try_steering(edit world, 0, 90.0) fails :would_die(0)
}

// Two blocks, with a neck between them that's barely above the threshold.
fn dumbbell() -> Field {
  with_shade(field_of(20, 10, block(3, 5, 4, 6) + block(11, 13, 4, 6)), 0.11, row(5, 6, 10))
}

test "an animal can't be steered if the blur would break it in two" {
  var world = small_scale_world(dumbbell())
  expect try_steering(edit world, 0, 20.0) fails :would_split(0)
  expect "{Problem.would_split(0)}" == "steering would split animal 0 into several animals"
}

test "an animal can't be steered if its faint cells would make an animal of a speck" {
  var field = with_shade(Field.new(20, 10, channels: 2), 1.0, row(5, 4, 8) + row(9, 5, 6))
  field.set(7, 9, 0.97)
  field.set(10, 5, 0.05, channel: 1)
  var world = small_scale_world(field)
  expect try_steering(edit world, 0, 90.0, margin: 3) fails :would_give_birth
  expect "{Problem.would_give_birth}"
    == "steering would make a new animal out of a speck or a loose piece"
}

test "a steering's margin crosses and takes specks, or parts of them, and a cut's doesn't" {
  start = with_shade(field_of(64, 64, row(30, 20, 30) + row(30, 33, 34)), 0.05, row(30, 36, 37))
  var world = default_world(start)
  world.steer(0, 90.0)
  expect world.field()
    == with_shade(field_of(64, 64, column(25, 25, 35) + column(25, 38, 39)), 0.05, [
      (25, 41),
      (37, 30),
    ])

  world = default_world(start)
  world.steer(0, 90.0, margin: 3)
  expect world.field() == with_shade(
    field_of(64, 64, column(25, 25, 35) + [(25, 38), (34, 30)]),
    0.05,
    row(30, 36, 37),
  )

  world = default_world(start)
  world.steer(0, 90.0, margin: 2)
  expect world.field()
    == with_shade(field_of(64, 64, column(25, 25, 35) + row(30, 33, 34)), 0.05, row(30, 36, 37))

  world = default_world(start)
  _ = world.cut(0, margin: 6)
  expect world.field() == with_shade(field_of(64, 64, row(30, 33, 34)), 0.05, [(37, 30)])
}

test "a steering's margin doesn't cross another animal" {
  wall = column(33, 20, 40)
  start = with_shade(field_of(64, 64, row(30, 20, 30) + wall), 0.05, [(32, 30), (34, 30)])
  var world = default_world(start)
  world.steer(1, 90.0)
  expect world.field()
    == with_shade(field_of(64, 64, column(25, 25, 35) + wall), 0.05, [(25, 37), (34, 30)])
}

test "a speck that the margin moves off its old cells dies, and another is born" {
  var world = default_world(field_of(64, 64, row(30, 20, 30) + row(30, 33, 34)))
  world.steer(0, 90.0)
  expect world.events[2..].map(event => "{event}")
    == ["step 0: 1 died, by hand", "step 0: 2 was born, by hand"]
  expect world.creature_of(0).id == 0
  expect world.animals.events == [AnimalEvent { step: 0, cause: :start, change: :born(0) }]
}

test "an animal that trades cells with a speck is a new creature, and the same animal" {
  var world = default_world(field_of(64, 64, row(30, 20, 30) + [(25, 27)]))
  world.steer(0, 90.0)
  expect world.field() == field_of(64, 64, column(25, 25, 35) + [(28, 30)])
  expect world.events[2..].map(event => "{event}")
    == ["step 0: 1 split into [2, 3], by hand", "step 0: [0, 1] merged into 2, by hand"]
  expect world.creature_of(0).id == 2
  expect world.animals.events == [AnimalEvent { step: 0, cause: :start, change: :born(0) }]
}

// Gives about this share of the cells a value each.
fn sprinkled(take field: Field, cells: Cells, share: F64, edit rng: random.Rng) -> Field {
  for (x, y) in cells {
    if rng.chance(share) {
      field.set(x, y, F32(rng.float()), rng.below(field.channels()))
    }
  }

  field
}

test "whatever the threshold, a lone animal turns as one piece with all that's around it" (
  seed: u32,
) {
  var rng = random.new(seed)
  surroundings = sprinkled(Field.new(32, 32), block(8, 23, 8, 22), 0.15, edit rng)
  start = with_shade(surroundings, 1.0, block(14, 17, 14, 16))
  var world = World.new(Physics.new([]), start, threshold: F32(0.9 * rng.float()), link: 1)
  if world.animals.living != [0] { return }

  // These further turns drop the blank border.
  world.steer(0, 90.0)
  expect Stamp.of(world.field()).turned(90.0).picture == Stamp.of(start).turned(180.0).picture
}

// A body, and a neck to its right that's barely above the threshold and ends at (35, 32).
fn long_neck(others: Cells) -> Field {
  with_shade(field_of(64, 64, block(20, 26, 29, 35) + others), 0.11, row(32, 27, 35))
}

test "an animal can't be steered if its head would go to another" {
  head = block(36, 40, 30, 34)
  var world = default_world(long_neck(head + block(33, 37, 42, 44)))
  expect try_steering(edit world, 0, each(40.0, 45.0, 50.0)) fails :would_change(1)
  expect try_steering(edit world, 0, -90.0) fails :would_merge([0, 1])
  expect "{Problem.would_change(1)}"
    == "steering would change animal 1, which isn't the one being steered"

  var alone = default_world(long_neck(head))
  expect try_steering(edit alone, 0, 45.0) fails :would_give_birth
}

test "an animal can't be steered if a faint cell would land in another's empty channel" {
  var field = with_shade(Field.new(20, 10, channels: 2), 1.0, row(5, 4, 8) + row(9, 5, 7))
  field.set(10, 5, 0.05, channel: 1)
  var world = small_scale_world(field)
  expect try_steering(edit world, 0, 90.0) fails :would_change(1)

  // Where the other already has a greater value, it does no harm.
  world =
    small_scale_world(with_shade(field_of(20, 10, row(5, 4, 8) + row(9, 5, 7)), 0.05, [(10, 5)]))
  world.steer(0, 90.0)
  expect world.field() == field_of(20, 10, column(6, 3, 7) + row(9, 5, 7))
}

test "of the animals that a steering would give specks to, the lowest identity is named" {
  start = row(30, 28, 32) + [(25, 30), (35, 30)] + row(36, 29, 31)
  var world = small_scale_world(field_of(64, 64, start))
  world.replace_field(field_of(64, 64, start + row(24, 29, 31)))
  expect world.animals.living == [2, 0, 1]
  expect try_steering(edit world, 0, 90.0) fails :would_change(1)
}

test "an animal can't be steered if it would wrap onto itself" {
  start = field_of(20, each(10, 14), row(5, 2, 16))
  var world = default_world(start)
  expect try_steering(edit world, 0, 90.0) fails :would_wrap(0)
  expect "{Problem.would_wrap(0)}" == "steering would wrap animal 0 around the grid and onto itself"

  world.steer(0, 180.0)
  expect world.field() == start
}

test "an animal can be steered so that it just fills the grid's height" {
  var world = default_world(field_of(20, 15, row(5, 2, 16)))
  world.steer(0, 90.0)
  expect world.field() == field_of(20, 15, column(9, 0, 14))
}

test "a cell that isn't above the threshold may wrap onto the animal, but a speck's may not" {
  var world = small_scale_world(with_shade(field_of(20, 10, row(5, 3, 11)), 0.1, [(14, 5)]))
  world.steer(0, 90.0)
  expect world.field() == field_of(20, 10, column(7, 1, 9))

  world = small_scale_world(field_of(20, 10, row(5, 3, 11) + [(14, 5)]))
  expect try_steering(edit world, 0, 90.0) fails :would_wrap(0)
}

test "a steering that would both change another animal and wrap is refused for the other's sake" {
  bar_and_speck = row(5, 2, 16) + [(6, 7)]
  var world = small_scale_world(field_of(20, 10, row(2, 4, 6) + bar_and_speck))
  var alone = small_scale_world(field_of(20, 10, bar_and_speck))
  expect try_steering(edit world, 1, 90.0) fails :would_change(0)
  expect try_steering(edit alone, 0, 90.0) fails :would_wrap(0)
}

test "an animal can't be steered if it would lose more than half of its mass" {
  lattice = block(14, 48, 14, 48).filter(((x, y)) => x % 2 == 0 and y % 2 == 0)
  var world = default_world(
    with_shade(with_shade(Field.new(64, 64), 0.2, lattice), 1.0, block(30, 33, 30, 33))
  )
  expect try_steering(edit world, 0, 45.0) fails :would_crumble(0)
  expect "{Problem.would_crumble(0)}"
    == "steering would make animal 0 lose more than half of its mass"

  world.steer(0, 90.0)
  expect world.creature_of(0).mass.is_near(80.0, 1e-4)
}

test "a steered animal may lose exactly half of its mass" {
  // The middle cell stays whole, and the arms blur to below the threshold.
  arms = [-8, -6, -4, -2, 2, 4, 6, 8].map(offset => (30 + offset, 30))
  start = with_shade(field_of(64, 64, [(30, 30)]), 0.125, arms)
  heavier = with_shade(field_of(64, 64, [(30, 30)]), 0.126, arms)
  var world = World.new(Physics.new([]), start, threshold: 0.12, least_mass: 0.5)
  world.steer(0, 40.0)
  expect world.creature_of(0).mass == start.mass() / 2.0

  world = World.new(Physics.new([]), heavier, threshold: 0.12, least_mass: 0.5)
  expect try_steering(edit world, 0, 40.0) fails :would_crumble(0)
}

test "a steered animal may shed a speck, which is born if it lands off the old cells" {
  var world = default_world(long_neck(block(36, 37, 31, 33)))
  expect world.creature_of(0).mass.is_near(56.0, 0.1)
  world.steer(0, 45.0)
  expect world.creature_of(0).mass.is_near(48.7, 0.1) and world.creature_of(0).id == 0
  expect world.events.map(event => event.change) == [:born(0), :born(1)]
  expect world.animal_of(1) is none
}

test "a block that has two equally near landings takes the same one either way" {
  var world = default_world(field_of(64, 64, block(20, 23, 20, 22)))
  world.steer(0, each(90.0, -90.0))
  expect world.field() == field_of(64, 64, block(20, 22, 20, 23))
}

test "a block that's steered there and back, or right around, doesn't creep" {
  start =
    field_of(64, 64, each(block(20, 23, 20, 22), block(21, 24, 21, 23), block(62, 65, 63, 65)))
  var world = default_world(start)
  for degrees in [90.0, -90.0] { world.steer(0, degrees) }
  expect world.field() == start

  for _ in 0..4 { world.steer(0, 90.0) }
  expect world.field() == start
}

// Few cells, of few shades, often make a tie. Thirds and fifths make one that rounding would hide.
test "any lone animal that's steered by 90 and then by -90 is back on its own cells" (seed: u32) {
  var rng = random.new(seed)
  for _ in 0..20 {
    var start = Field.new(9 + rng.below(8), 9 + rng.below(8))
    (left, top) = (rng.below(16), rng.below(16))
    shades = [F32(0.3), 0.9, 0.6].first_items(1 + rng.below(3))
    for (x, y) in block(left, left + rng.below(5), top, top + rng.below(5)) {
      if rng.chance(0.7) { start.set(x, y, shades[rng.below(shades.size)]) }
    }

    var world = World.new(Physics.new([]), start, least_mass: 0.0)
    if world.animals.living != [0] { continue }
    try_steering(edit world, 0, 90.0) catch :would_die(_) { continue }
    world.steer(0, -90.0)
    expect world.field() == start
  }
}
