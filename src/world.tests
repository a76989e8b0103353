import ./grid { Point }
import ./helpers { drawn, game_of_life }
import ./ring

fn glider_world() -> World {
  World.new(
    game_of_life(),
    drawn([".#.....", "..#....", "###....", ".......", ".......", ".......", "......."]),
  )
}

test "a glider keeps its identity all the way around the grid" {
  var world = glider_world()
  for _ in 0..28 {
    world.step()
    expect world.creatures.map(creature => (creature.id, creature.mass)) == [(0, 5.0)]
  }

  expect world.events == [Event { step: 0, cause: :start, change: :born(0) }]
  expect world.steps == 28 and world.creatures[0].center == Point { x: 1.2, y: 1.4 }
  expect world.creature_at(1, 0) == 0 and world.creature_at(0, 0) is none
}

test "a death is recorded at the step that shows it" {
  var world = World.new(game_of_life(), drawn(["#....", ".#...", "..#..", ".....", "....."]))
  for _ in 0..3 { world.step() }
  expect world.creatures.is_empty()
  expect world.events[1..] == [Event { step: 2, cause: :growth, change: :died(0) }]
}

test "a field that's painted by hand is matched at once, and takes no step" {
  var world = World.new(game_of_life(), drawn(["#.#.."]), link: 1)
  var painted = copy world.field()
  painted.set(1, 0, 0.5)
  world.replace_field(painted)
  expect world.events[2..] == [Event { step: 0, cause: :by_hand, change: :merged([0, 1], 2) }]
  expect world.creature_at(0, 0) == 2 and world.steps == 0
}

test "a field, a link or a threshold that doesn't fit is refused" {
  var world = World.new(game_of_life(), drawn(["#."]))
  expect world.replace_field(Field.new(1, 2)) fails :different_grid
  expect world.replace_field(Field.new(2, 1, channels: 2)) fails :different_channels

  expect World.new(game_of_life(), drawn(["#."]), link: 0) fails :bad_link

  threshold = each(F32(-0.1), F32.nan(), F32.infinity())
  expect World.new(game_of_life(), drawn(["#."]), threshold) fails :bad_threshold

  rule = physics.Rule { ring: ring.Ring { radius: 2.0 }, growth: :bell(0.2, 0.1), target: 1 }
  expect World.new(Physics.new([rule]), drawn(["#."])) fails :no_such_channel(1)
}

test "a new world is refused for its threshold, then its link, its least mass and its channels" {
  rule = physics.Rule { ring: ring.Ring { radius: 2.0 }, growth: :bell(0.2, 0.1), source: 1 }
  (threshold, link, least_mass, reason) = each(
    (F32(-1), 0, -1.0, "the threshold must be finite, and not negative"),
    (F32(0.1), 0, -1.0, "the link distance must be at least 1"),
    (F32(0.1), 2, -1.0, "the least mass must be finite, and not negative"),
    (F32(0.1), 2, 10.0, "there is no channel 1"),
  )

  _ = World.new(Physics.new([rule]), Field.new(64, 64), threshold, link, least_mass) catch problem {
    expect "{problem}" == reason
    return
  }

  panic("it should have been refused")
}

test "a path carries on past the edge, while the centers wrap" {
  var world = glider_world()
  for _ in 0..56 { world.step() }
  track = world.tracks[0]
  expect track.sightings.map(sighting => sighting.step) == List.filled_by(57, step => step)
  expect track.sightings[56].center == track.sightings[0].center and track.ended_at is none

  end = track.path()[56]
  expect end.x.is_near(1.2 + 14.0, 1e-9) and end.y.is_near(1.4 + 14.0, 1e-9)
}

test "a track has the masses, and ends with its creature" {
  var world = World.new(game_of_life(), drawn(["#....", ".#...", "..#..", ".....", "....."]))
  for _ in 0..3 { world.step() }
  expect world.tracks[0].sightings.map(sighting => sighting.mass) == [3.0, 1.0]
  expect world.tracks[0].ended_at == 2
}

test "a change by hand corrects that step's sighting" {
  var world = World.new(game_of_life(), drawn(["#...."]))
  world.replace_field(drawn(["#5..."]))
  expect world.tracks[0].sightings.map(sighting => sighting.mass) == [1.5]
}

test "identities outlast a forgotten history" {
  var world = World.new(game_of_life(), drawn(["##..#..", "##.....", ".......", "......."]))
  world.step()
  world.forget_history()
  expect world.events.is_empty() and world.tracks.keys() == [0]

  world.step()
  world.replace_field(drawn(["##..#..", "##.....", ".......", "......."]))
  expect world.tracks[0].sightings.map(sighting => sighting.step) == [1, 2]
  expect world.events.map(event => event.change) == [:born(2)]
}

test "a creature on the corner is cut out in one piece" {
  var world = World.new(game_of_life(), drawn(["4...3", "..#..", ".....", "2...5"]), link: 1)
  stamp = world.cut(0)
  expect stamp.picture == drawn(["52", "34"])
  expect world.field() == drawn([".....", "..#..", ".....", "....."])
  expect world.events[2..] == [Event { step: 0, cause: :by_hand, change: :died(0) }]
  expect world.creatures.map(creature => creature.id) == [1]
}

test "the margin takes faint cells, even past a gap, and stops at another creature" {
  world = World.new(game_of_life(), drawn(["1.111#1#1..."]), threshold: 0.5, link: 1)
  expect world.copy_out(0, margin: 0).picture == drawn(["#"])
  expect world.copy_out(0, margin: 2).picture == drawn(["11#1"])
  expect world.copy_out(0, margin: 5).picture == drawn(["1.111#1"])
  expect world.copy_out(0, margin: Int.max_value()).picture.mass().is_near(1.6, 1e-6)
}

test "a creature that's cut, turned and placed is born again there" {
  var world = World.new(game_of_life(), drawn(["4#4..", ".....", ".....", ".....", "....."]))
  world.place(world.cut(0).turned(90.0), Point { x: 3.0, y: 4.0 })
  expect world.field() == drawn(["...4.", ".....", ".....", "...4.", "...#."])
  expect world.events.map(event => event.change) == [:born(0), :died(0), :born(1)]
}

test "only a living creature can be cut" {
  var world = World.new(game_of_life(), drawn(["#.."]))
  expect world.cut(0, margin: -1) fails :bad_margin
  _ = world.cut(0)
  expect world.cut(0) fails :no_such_creature(0)
  expect world.copy_out(7) fails :no_such_creature(7)
}

test "by default, a speck that's one cell clear of a creature is still part of it" {
  expect World.new(game_of_life(), drawn(["##.#..#..."])).creatures.map(creature => creature.area)
    == [3, 1]
  expect World.new(game_of_life(), drawn(["#..#.."]), link: Int.max_value()).creatures.size == 1
}

test "an event prints as a sentence" {
  var world = World.new(game_of_life(), drawn(["#####..."]))
  world.replace_field(drawn(["#...#..."]))
  expect world.events.map(event => "{event}")
    == ["step 0: 0 was born", "step 0: 0 split into [1, 2], by hand"]
}

test "a creature that's cut across an edge is anchored at its center, and turns about it" {
  rows = each(
    ["#....", ".....", ".....", ".....", ".....", "#....", "#...."],
    ["#....", "#....", ".....", ".....", ".....", ".....", "#...."],
  )

  var world = World.new(game_of_life(), drawn(rows))
  stamp = world.cut(0)
  expect stamp == Stamp { picture: drawn(["#", "#", "#"]), anchor: Point { x: 0.0, y: 1.0 } }

  world.place(stamp.turned(90.0), Point { x: 0.0, y: 1.0 })
  expect world.field() == drawn([".....", "##..#", ".....", ".....", ".....", ".....", "....."])
  expect world.copy_out(1).anchor == Point { x: 1.0, y: 0.0 }
}

test "a path crosses each edge of a grid that isn't square, in either direction" {
  var field = Field.new(9, 7)
  (degrees, travel) = each((0.0, 12.0), (180.0, -12.0))
  Stamp.of(drawn([".#.", "..#", "###"]))
    .turned(degrees)
    .place_on(edit field, Point { x: 4.0, y: 3.0 })
  var world = World.new(game_of_life(), field)
  for _ in 0..48 { world.step() }

  path = world.tracks[0].path()
  expect path.size == 49 and path[0] == world.tracks[0].sightings[0].center
  expect (path[48].x - path[0].x).is_near(travel, 1e-9)
  expect (path[48].y - path[0].y).is_near(travel, 1e-9)
}

test "what a placing brings about is recorded as by hand" {
  var world = World.new(game_of_life(), drawn(["#....#......"]), link: 1)
  world.place(Stamp.of(drawn(["#"])), Point { x: 8.0, y: 0.0 })
  world.place(Stamp.of(drawn(["####"])), Point { x: 2.5, y: 0.0 })
  expect world.events[2..] == [
    Event { step: 0, cause: :by_hand, change: :born(2) },
    Event { step: 0, cause: :by_hand, change: :merged([0, 1], 3) },
  ]
}

test "the margin takes a cell that's faint in any one channel" {
  field = Field.from_rows([[[0.0, 1.0, 0.25, 0.0, 0.0]], [[0.25, 0.0, 0.0, 0.0, 0.0]]])
  var world = World.new(game_of_life(), field, threshold: 0.5)
  expect world.cut(0).picture.planes == [[0.0, 1.0, 0.25], [0.25, 0.0, 0.0]]
  expect world.field().mass() == 0.0
}

test "a link reaches just as far as it says, along the longer side of the grid too" {
  link = each(1, 3, 4, 11)
  apart = each(link, link + 1)
  var field = if each(true, false) { Field.new(30, 1) } else { Field.new(1, 30) }
  field.set(0, 0, 1.0)
  field.set(apart, apart, 1.0)
  expect World.new(game_of_life(), field, link: link).creatures.size == 1 + apart - link
}

test "the margin is 3 unless it's given" {
  var world = World.new(game_of_life(), drawn(["11111#11111...."]), threshold: 0.5)
  expect world.copy_out(0).picture == drawn(["111#111"])
  expect world.cut(0).picture == drawn(["111#111"])
  expect world.field() == drawn(["11.......11...."])
}

test "the threshold is 0.1 unless it's given" {
  world = World.new(game_of_life(), Field.from_rows([[[0.1, 0.0, 0.0, 0.1001, 0.0, 0.0]]]))
  expect world.creature_at(0, 0) is none and world.creature_at(3, 0) == 0
}

test "the tracks are in the order of their identities after a forgotten history" {
  var world = World.new(game_of_life(), drawn(["....#...."]))
  world.replace_field(drawn(["#...#...."]))
  world.forget_history()
  expect world.creatures.map(creature => creature.id) == [1, 0]
  expect world.tracks.keys() == [0, 1]
}

test "a margin that reaches around the grid doesn't tear the creature in two" {
  (row, picture) = each(("#123456#", "456##123"), ("#.#1.2", "2#.#1"), ("#123", "3#12"))
  world = World.new(game_of_life(), drawn([row]), threshold: 0.9)
  expect world.copy_out(0).picture == drawn([picture])
}

test "a creature on the edge of a faint background is still one after it's cut, turned and placed" {
  rows = List.filled_by(12, y => if y == 0 { "#111111#" } else { "........" })
  var world = World.new(game_of_life(), drawn(rows), threshold: 0.5)
  world.place(world.cut(0).turned(90.0), Point { x: 3.0, y: 5.5 })
  expect world.creatures.map(creature => creature.center) == [Point { x: 3.0, y: 5.5 }]
}

// Its ends are as few columns apart as its own gap is wide, but they're too many rows apart to
// link.
test "a slanted creature that nearly spans the grid is measured and cut whole, wherever it stands" {
  worm = drawn(["#......", "..#....", "...#...", "....#..", ".....#.", "......#"])
  left = F64(each(0..8))
  var field = Field.new(8, 10)
  Stamp { picture: worm, anchor: Point { x: 0.0, y: 0.0 } }.place_on(edit field, Point {
    x: left,
    y: 0.0,
  })

  world = World.new(game_of_life(), field)
  expect world.creatures[0].center.x.is_near((left + 20.0 / 6.0).floor_mod(8.0), 1e-9)
  expect world.copy_out(0).picture == worm
}
