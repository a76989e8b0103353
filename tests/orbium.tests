// Runs the package on a real creature, whose behavior is known from Lenia.
import creatures { Field, Point, Stamp, World }
import creatures/orbium

// A square field that's empty but for one glider.
fn glider_field(side: Int, x: F64, y: F64, stamp: Stamp = orbium.stamp()) -> Field {
  var field = Field.new(side, side)
  stamp.place_on(edit field, Point { x, y })
  field
}

fn run(edit world: World, steps: Int) {
  for _ in 0..steps { world.step() }
}

// How far the only living creature went in its last 20 steps.
fn recent_travel(world: World) -> Point {
  path = world.tracks[world.creatures[0].id].path().last_items(21)
  Point { x: path[20].x - path[0].x, y: path[20].y - path[0].y }
}

test "Orbium glides across the edges as one creature, at a steady mass" {
  var world = World.new(orbium.physics(), glider_field(48, 40.0, 30.0))
  run(edit world, 100)
  expect world.events.map(event => event.change) == [:born(0)]
  expect world.tracks[0].sightings[20..].all(sighting => 66.0 < sighting.mass < 72.0)

  // That's about half its ring's radius in each unit of time.
  travel = recent_travel(world)
  expect 11.5 < travel.x.hypot(travel.y) < 13.0 and travel.y > travel.x > 0.0
}

test "it behaves exactly the same on the corner as in the middle" {
  var middle = World.new(orbium.physics(), glider_field(48, 24.0, 24.0))
  var corner = World.new(orbium.physics(), glider_field(48, 0.0, 0.0))
  run(edit middle, 10)
  run(edit corner, 10)
  expect middle.copy_out(0).picture == corner.copy_out(0).picture
}

test "once it's cut, turned and placed, it lives on and heads the new way" {
  var world = World.new(orbium.physics(), glider_field(48, 40.0, 30.0))
  run(edit world, 40)
  before = recent_travel(world)

  degrees = each(37.0, 90.0, 225.0)
  stamp = world.cut(0)
  expect world.field().mass() == 0.0
  world.place(stamp.turned(degrees), Point { x: 1.0, y: 1.0 })
  run(edit world, 40)
  expect world.creatures.size == 1 and 66.0 < world.creatures[0].mass < 72.0

  after = recent_travel(world)
  turn = (after.y.atan2(after.x) - before.y.atan2(before.x)).to_degrees().floor_mod(360.0)
  expect turn.is_near(degrees, 3.0)
}

test "it's one animal, however many specks it sheds" {
  set_time_limit(120s)
  var world = World.new(orbium.physics(), glider_field(64, 20.0, 20.0), threshold: 0.2)
  run(edit world, 1000)
  expect world.tracks.size > 100
  expect world.animals.tracks.keys() == [0] and world.animals.track_of(0).sightings.size == 1001
}

test "once it's steered, it's the same animal, and heads the new way" {
  set_time_limit(120s)
  (degrees, least, most) = each((90.0, 157.0, 159.0), (45.0, 111.0, 114.0))
  var world = World.new(orbium.physics(), glider_field(64, 20.0, 20.0))
  run(edit world, 100)
  world.steer(0, degrees)
  run(edit world, 200)
  expect world.animals.tracks.keys() == [0] and world.animals.track_of(0).sightings.size == 301
  expect world.animals.motion_of(0, 100)?.heading is some(heading) and least < heading < most
}

test "it survives a quarter turn at a threshold that makes specks of parts of its body" {
  set_time_limit(120s)
  threshold: F32 = each(0.25, 0.3)
  var world = World.new(orbium.physics(), glider_field(64, 20.0, 20.0), threshold)
  run(edit world, 100)
  world.steer(0, 90.0)
  run(edit world, 200)
  expect world.animals.tracks.keys() == [0] and world.animals.living == [0]
  expect world.animals.motion_of(0, 100)?.heading is some(heading) and 157.0 < heading < 159.0
}

test "its speed and heading are steady, and the heading turns with the stamp" {
  set_time_limit(120s)
  degrees = each(0.0, 90.0)
  var world =
    World.new(orbium.physics(), glider_field(64, 20.0, 20.0, orbium.stamp().turned(degrees)))
  run(edit world, 300)
  motion = world.animals.motion_of(0, 100) else panic("it has moved")
  expect 0.60 < motion.speed < 0.63
  expect motion.heading is some(heading) and 67.0 < heading - degrees < 69.0
}
