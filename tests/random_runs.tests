// Takes a world and its model through the same random calls, and compares them after each.
import creatures { Field, Id, Physics, Point, Problem, Ring, Rule, Stamp, World }
import random
import ./comparisons { expect_agreement, expect_right_stamp }
import ./model { Model, ids_in, keeping_only, with_stamp }

// Half of the values are eighths, so that cells are often empty, full or just at the threshold.
fn scribbled(field: Field, edit rng: random.Rng) -> Field {
  var painted = copy field
  for _ in 0..rng.below(12) {
    value = if rng.chance(0.5) { rng.float() } else { F64(rng.below(9)) / 8.0 }
    (x, y) = (rng.below(field.grid.width), rng.below(field.grid.height))
    painted.set(x, y, F32(value), rng.below(field.channels()))
  }

  painted
}

// Quarters of a cell give ties to round, and they go well beyond the edges.
fn any_point(edit rng: random.Rng) -> Point {
  Point { x: F64(rng.below(160) - 80) / 4.0, y: F64(rng.below(160) - 80) / 4.0 }
}

fn steer_both(edit world: World, edit model: Model, animal: Id, degrees: F64, margin: Int) {
  if not model.animals.owners.has(animal) {
    expect world.steer(animal, degrees, margin) fails :no_living_animal(_)
    return
  }

  creature = world.creature_of(animal)
  meets_no_speck = model.reach_of(creature.id, margin, model.animals.owners)
    == model.reach_of(creature.id, margin, model.owners)
  var by_hand = copy world
  expected = model.steer(animal, creature.center, degrees, margin)
  expect refusal_of_steering(edit world, animal, degrees, margin) == expected
  if expected is not none { return }

  expect world.animals.living.has(animal)
  by_hand.place(by_hand.cut(creature.id, margin).turned(degrees), creature.center)
  if meets_no_speck { expect world.field() == by_hand.field() }
}

// Steers a living animal, and returns the reason if that's refused.
fn refusal_of_steering(edit world: World, animal: Id, degrees: F64, margin: Int) -> Problem? {
  world.steer(animal, degrees, margin) catch Problem(problem) { return problem }
  none
}

type Action = step | paint | cut | place | steer | forget

test "identities, events, masses, centers, tracks and animals follow from the cells" (seed: u32) {
  var rng = random.new(seed)
  start = scribbled(Field.new(1 + rng.below(12), 1 + rng.below(9), 1 + rng.below(3)), edit rng)
  rule = Rule { ring: Ring { radius: 2.0 }, growth: :bell(0.2, 0.05) }
  physics = Physics.new([rule, Rule { ..rule, target: start.channels() - 1 }], 0.2)
  threshold = rng.choice([F32(0), 0.25, 0.5, 0.5, 0.875]) else panic("there's a choice")
  link = rng.choice([1, 1, 1, 2, 2, 3, 4, 100]) else panic("there's a choice")
  least_mass = rng.choice([0.0, 0.5, 1.0, 1.0, 2.0, 4.0]) else panic("there's a choice")

  var world = World.new(physics, start, threshold, link, least_mass)
  var model = Model.new(start, threshold, link, least_mass)
  expect_agreement(world, model)
  var held = Stamp.of(scribbled(Field.new(3, 2, start.channels()), edit rng))
  for _ in 0..55 {
    action = rng.choice([
      Action.step,
      :step,
      :step,
      :paint,
      :paint,
      :paint,
      :cut,
      :place,
      :steer,
      :steer,
      :forget,
    ])
    match action else panic("there's a choice") {
      :step => {
        var field = copy model.field
        physics.step(edit field)
        model.steps += 1
        model.move_to(field, :growth)
        world.step()
      }
      :paint => {
        field = scribbled(model.field, edit rng)
        model.move_to(field, :by_hand)
        world.replace_field(field)
      }
      :cut => {
        // It may be dead, or not born yet.
        id = rng.choice(ids_in(model.owners) + [rng.below(model.next_id + 1)]) else 0
        margin = rng.below(6)
        if model.owners.has(id) {
          reach = model.reach_of(id, margin, model.owners)
          taken = keeping_only(model.field, cell => reach.has(cell))
          center = world.tracks[id].sightings.last()?.center else panic("it has been seen")
          copied = world.copy_out(id, margin)
          held = world.cut(id, margin)
          expect held == copied
          expect_right_stamp(held, taken, center, threshold)
          model.move_to(keeping_only(model.field, cell => not reach.has(cell)), :by_hand)
        } else {
          expect world.cut(id, margin) fails :no_such_creature(_)
        }
      }
      :place => {
        stamp = held.turned(15.0 * F64(rng.below(24)))
        at = any_point(edit rng)
        model.move_to(with_stamp(model.field, stamp, at), :by_hand)
        world.place(stamp, at)
      }
      :steer => {
        // It may be dead, or not born yet.
        living = ids_in(model.animals.owners)
        animal = rng.choice(living + [rng.below(model.animals.next_id + 1)]) else 0
        steer_both(edit world, edit model, animal, 15.0 * F64(rng.below(72) - 36), rng.below(6))
      }
      :forget => {
        model.forget_history()
        world.forget_history()
      }
    }

    expect_agreement(world, model)
  }
}

test "a cut takes just what it returns, and can be put back exactly" (seed: u32) {
  var rng = random.new(seed), field = Field.new(7, 5, 2)
  for _ in 0..3 { field = scribbled(field, edit rng) }
  var world = World.new(Physics.new([]), field, threshold: 0.5, link: 1 + rng.below(2))
  creature = rng.choice(world.creatures) else return
  others = world.creatures.filter(other => other.id != creature.id)

  stamp = world.cut(creature.id, margin: rng.below(4))
  expect world.creatures == others
  expect (world.field().mass() + stamp.picture.mass()).is_near(field.mass(), 1e-9)

  world.place(stamp, creature.center)
  expect world.field() == field
}
