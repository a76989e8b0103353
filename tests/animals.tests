// Follows animals on a 20 by 10 field that has no rules, so that only painting changes it.
import creatures {
  AnimalEvent, AnimalProblem, Change, Field, Motion, Physics, Point, Problem, World,
}
import ./helpers { block, default_world, field_of, marked, row, small_scale_world, with_shade }

fn step_and_repaint(edit world: World, field: Field) {
  world.step()
  world.replace_field(field)
}

fn animal_changes(world: World) -> List<Change> { world.animals.events.map(event => event.change) }

test "an animal keeps its identity when it sheds a speck and swallows it, and dies when it's cut" {
  var world = small_scale_world(field_of(20, 10, marked("######")))
  step_and_repaint(edit world, field_of(20, 10, marked("####.#")))
  expect world.events[1].change == :split(0, [1, 2])
  expect world.animals.living == [0] and world.creature_of(0).id == 1
  expect world.animal_of(1) == 0 and world.animal_of(2) is none

  step_and_repaint(edit world, field_of(20, 10, marked("######")))
  expect world.events[2].change == :merged([1, 2], 3)
  expect world.animals.events == [AnimalEvent { step: 0, cause: :start, change: :born(0) }]

  _ = world.cut(world.creature_of(0).id)
  expect world.animals.events[1..] == [AnimalEvent { step: 2, cause: :by_hand, change: :died(0) }]
  expect world.animals.living.is_empty()

  track = world.animals.track_of(0)
  expect track.id == 0 and track.ended_at == 2
  expect track.sightings.map(seen => (seen.id, seen.mass)) == [(0, 6.0), (1, 4.0), (3, 6.0)]
}

test "an animal dies when it grows too light, and another is born when it's heavy again" {
  var world = small_scale_world(field_of(20, 10, marked("###")))
  expect world.animals.living == [0]

  world.replace_field(with_shade(field_of(20, 10, marked("##")), 0.5, [(2, 0)]))
  expect animal_changes(world) == [:born(0), :died(0)] and world.animal_of(0) is none

  world.replace_field(field_of(20, 10, marked("###")))
  expect animal_changes(world) == [:born(0), :died(0), :born(1)] and world.animal_of(0) == 1
  expect world.animals.parents_of(1).is_empty() and world.animals.children_of(0).is_empty()
  expect world.events.map(event => event.change) == [:born(0)]
}

test "animals that trade cells both split and merge" {
  var world = small_scale_world(field_of(20, 10, marked("#######.###")))
  world.replace_field(field_of(20, 10, marked("###.#######")))
  expect animal_changes(world) == [:born(0), :born(1), :split(0, [2, 3]), :merged([0, 1], 3)]
  expect world.animals.parents_of(2) == [0] and world.animals.parents_of(3) == [0, 1]
  expect world.animals.children_of(0) == [2, 3] and world.animals.children_of(1) == [3]
}

test "an animal that breaks into specks dies, and specks that join are a birth" {
  var world = small_scale_world(field_of(20, 10, marked("#####")))
  world.replace_field(field_of(20, 10, marked("##.##")))
  world.replace_field(field_of(20, 10, marked("#####")))
  expect animal_changes(world) == [:born(0), :died(0), :born(1)]
}

test "the living are in the order of their first cells, and a placing can add one" {
  var world = small_scale_world(field_of(20, 10, marked("......#.###")))
  world.place(world.copy_out(world.creature_of(0).id), Point { x: 2.0, y: 0.0 })
  expect world.animals.living == [1, 0]
  expect world.creatures.map(creature => world.animal_of(creature.id)) == [1, none, 0]
}

test "an animal's event says so when it's printed" {
  var world = small_scale_world(field_of(20, 10, marked("#######")))
  for marks in ["###.###", "#######", ""] {
    step_and_repaint(edit world, field_of(20, 10, marked(marks)))
  }

  expect world.animals.events.map(event => "{event}") == [
    "step 0: animal 0 was born",
    "step 1: animal 0 split into [1, 2], by hand",
    "step 2: animals [1, 2] merged into 3, by hand",
    "step 3: animal 3 died, by hand",
  ]
}

test "the least mass is 10 unless it's given" {
  var world = default_world(with_shade(field_of(20, 10, marked("#########")), 0.5, [(9, 0)]))
  expect world.animals.living.is_empty() and world.animals.least_mass == 10.0
  world.replace_field(field_of(20, 10, marked("##########")))
  expect world.animals.living == [0]
}

test "a least mass that's negative or not finite is refused" {
  least_mass = each(-1.0, F64.nan(), F64.infinity())
  field = field_of(20, 10, marked("###"))
  expect World.new(Physics.new([]), field, least_mass: least_mass) fails :bad_least_mass
}

test "a bad least mass and a bad threshold each have a refusal that names only itself" {
  field = field_of(20, 10, marked("###"))
  expect World.new(Physics.new([]), field, threshold: -1.0) fails :bad_threshold
  expect "{Problem.bad_threshold}" == "the threshold must be finite, and not negative"
  expect "{Problem.bad_least_mass}" == "the least mass must be finite, and not negative"
}

test "only a living animal has a creature, and only a living creature has an animal" {
  var world = small_scale_world(field_of(20, 10, marked("###")))
  world.replace_field(Field.new(20, 10))
  id = each(0, 99, -1)
  expect world.creature_of(id) fails :no_living_animal(_)
  expect world.animal_of(id) fails :no_such_creature(_)
}

test "animals' identities outlast a forgotten history" {
  var world = small_scale_world(field_of(20, 10, marked("###.###")))
  world.replace_field(field_of(20, 10, marked("###")))
  world.forget_history()
  expect world.animals.events.is_empty() and world.animals.living == [0]

  world.replace_field(field_of(20, 10, marked("###.###")))
  expect animal_changes(world) == [:born(2)]
}

test "forgetting drops the dead, and starts the tracks of the living again" {
  var world = small_scale_world(field_of(20, 10, marked("###.#####")))
  step_and_repaint(edit world, field_of(20, 10, marked("....###.#")))
  expect world.animals.tracks.keys() == [0, 1]

  world.forget_history()
  expect world.animals.tracks.keys() == [1]
  expect world.animals.track_of(0) fails :no_such_animal(0)
  expect world.animals.track_of(1).sightings == [world.creature_of(1)]
}

test "a question about an animal that never was is refused" {
  world = small_scale_world(field_of(20, 10, marked("######")))
  expect world.animals.track_of(99) fails :no_such_animal(99)
  expect world.animals.parents_of(99) fails :no_such_animal(99)
  expect world.animals.children_of(99) fails :no_such_animal(99)
  expect world.animals.ancestors_of(99) fails :no_such_animal(99)
  expect world.animals.descendants_of(99) fails :no_such_animal(99)
  expect world.animals.motion_of(99) fails :no_such_animal(99)
}

fn split_and_merge(edit world: World) {
  for marks in ["###.###", "#######"] {
    step_and_repaint(edit world, field_of(20, 10, marked(marks)))
  }
}

test "a family runs through splits and mergers, until it's forgotten" {
  var world = small_scale_world(field_of(20, 10, marked("#######")))
  split_and_merge(edit world)
  expect animal_changes(world) == [:born(0), :split(0, [1, 2]), :merged([1, 2], 3)]
  expect world.animals.parents_of(3) == [1, 2] and world.animals.ancestors_of(3) == [0, 1, 2]
  expect world.animals.descendants_of(0) == [1, 2, 3]

  world.forget_history()
  expect world.animals.ancestors_of(3).is_empty()
  expect world.animals.descendants_of(0) fails :no_such_animal(0)

  step_and_repaint(edit world, field_of(20, 10, marked("###.###")))
  expect world.animals.living == [4, 5]
  expect world.animals.ancestors_of(4) == [3] and world.animals.ancestors_of(5) == [3]
}

test "parents are in rising order, though their merger lists them by their first cells" {
  var world = small_scale_world(field_of(20, 10, marked("....###")))
  for marks in ["###.###", "#######"] { world.replace_field(field_of(20, 10, marked(marks))) }
  expect animal_changes(world).last() == :merged([1, 0], 2)
  expect world.animals.parents_of(2) == [0, 1]
}

test "a family can be thousands of generations deep" {
  var world = small_scale_world(field_of(20, 10, marked("#######")))
  for _ in 0..2000 { split_and_merge(edit world) }
  expect world.animals.ancestors_of(6000) == List.filled_by(6000, id => Int(id))
  expect world.animals.descendants_of(0) == List.filled_by(6000, id => id + 1)
}

test "motion is measured along the path, across the edge" {
  var world = small_scale_world(field_of(20, 10, block(17, 19, 4, 6)))
  expect world.animals.motion_of(0) is none

  for moves in 1..=4 {
    (left, top) = (17 + moves, 4 - moves)
    step_and_repaint(edit world, field_of(20, 10, block(left, left + 2, top, top + 2)))
  }

  expect world.animals.track_of(0).path().last() == Point { x: 22.0, y: 1.0 }
  expect world.animals.motion_of(0) == Motion {
    steps: 4,
    velocity: Point { x: 1.0, y: -1.0 },
    speed: F64(2).sqrt(),
    heading: 315.0,
  }

  for _ in 0..4 { world.step() }
  expect world.animals.motion_of(0, 4)
    == Motion { steps: 4, velocity: Point { x: 0.0, y: 0.0 }, speed: 0.0, heading: none }
  expect world.animals.motion_of(0)?.velocity == Point { x: 0.5, y: -0.5 }

  for _ in 0..4 { world.step() }
  expect world.animals.motion_of(0)?.velocity == Point { x: 0.2, y: -0.2 }
  expect world.animals.motion_of(0, Int.max_value())?.steps == 12
}

test "a heading goes clockwise from the right, and outlasts its animal" {
  (x, y, heading) = each((1, 0, 0.0), (0, 1, 90.0), (-1, 0, 180.0), (0, -1, 270.0))
  var world = small_scale_world(field_of(20, 10, block(0, 2, 0, 2)))
  step_and_repaint(edit world, field_of(20, 10, block(x, x + 2, y, y + 2)))
  step_and_repaint(edit world, Field.new(20, 10))
  expect world.animals.track_of(0).ended_at == 2
  expect world.animals.motion_of(0, 2)?.heading == heading
}

test "motion agrees with the path even if a move is half of the way around" {
  var world = small_scale_world(field_of(20, 10, marked("###########")))
  for marks in ["#.........##########", "###########", "#.........##########"] {
    step_and_repaint(edit world, field_of(20, 10, marked(marks)))
    path = world.animals.track_of(0).path().last_items(2)
    expect world.animals.motion_of(0, 1)?.velocity.x == path[1].x - path[0].x
  }
}

test "motion over no steps is refused" {
  world = small_scale_world(field_of(20, 10, marked("######")))
  expect world.animals.motion_of(0, each(0, -1)) fails :bad_steps
}

test "motion is refused for its steps before its animal" {
  world = default_world(field_of(64, 64, row(30, 20, 30)))
  expect world.animals.motion_of(9, 0) fails :bad_steps
  expect world.animals.motion_of(9, 1) fails :no_such_animal(9)
  expect "{AnimalProblem.bad_steps}" == "motion must be measured over at least 1 step"
  expect "{AnimalProblem.no_such_animal(9)}" == "there is no animal 9 in the history"
}
