import math
import random
import ./creature { measure }
import ./helpers { drawn }

test "a quarter turn is exact, and clockwise" {
  stamp = Stamp.of(drawn(["123", "4.."]))
  expect stamp.turned(90.0) == Stamp.of(drawn(["41", ".2", ".3"]))
  expect stamp.turned(180.0) == Stamp.of(drawn(["..4", "321"]))
  expect stamp.turned(-90.0) == Stamp.of(drawn(["3.", "2.", "14"]))
  expect stamp.turned(each(0.0, 360.0, -720.0)) == stamp
}

// The center of mass, from the anchor.
fn balance(stamp: Stamp) -> Point {
  cells = List.filled_by(stamp.picture.grid.size(), cell => Size(cell))
  center = measure(0, 0, stamp.picture, cells, 1).center
  Point { x: center.x - stamp.anchor.x, y: center.y - stamp.anchor.y }
}

test "any turn keeps each channel's mass, and swings it about the anchor by that angle" (
  seed: u32,
) {
  var rng = random.new(seed)
  (width, height) = (1 + rng.below(8), 1 + rng.below(8))
  picture = Field.from_rows([
    List.filled(height, List.filled(width, F32(1))),
    List.filled_by(height, _ => List.filled_by(width, _ => F32(rng.float()))),
  ])

  stamp = Stamp { picture, anchor: Point { x: -10.0, y: 3.0 } }
  degrees = 1440.0 * rng.float() - 720.0
  turned = stamp.turned(degrees)
  for channel, plane in turned.picture.planes {
    expect F64(math.sum(plane)).is_near(math.sum(picture.planes[channel]), 1e-4)
  }

  (before, after) = (balance(stamp), balance(turned))
  (sin, cos) = (degrees.to_radians().sin(), degrees.to_radians().cos())
  expect after.x.is_near(before.x * cos - before.y * sin, 1e-4)
  expect after.y.is_near(before.x * sin + before.y * cos, 1e-4)
}

test "a turn that's nearly a quarter hardly blurs a stamp" {
  degrees = each(89.0, 91.0, 179.0, -1.0)
  turned = Stamp.of(drawn(["#...#", ".....", "#...."])).turned(degrees)
  expect turned.picture.planes[0].count(value => value > 0.9) == 3
}

test "a turn drops a blank border, and keeps the anchor in its place" {
  turned = Stamp.of(drawn([".....", "...12", "....."])).turned(90.0)
  expect turned == Stamp { picture: drawn(["1", "2"]), anchor: Point { x: 0.0, y: -1.0 } }
}

test "a blank stamp, and a tiny or a huge angle, can be turned" {
  degrees = each(30.0, 1e-300, -1e-300, 1e-14, F64.max_value())
  expect Stamp.of(drawn(["..."])).turned(degrees).picture.mass() == 0.0
  expect Stamp.of(drawn(["###", "###"])).turned(degrees).picture.mass().is_near(6.0, 1e-5)
}

test "a stamp wraps at the edges, and never dims a cell" {
  var field = drawn(["5...5", ".....", ".....", "9...."])
  Stamp.of(drawn([".1.", "27.", "..3"])).place_on(edit field, Point { x: -5.2, y: 400.0 })
  expect field == drawn(["7...5", ".3...", ".....", "9...."])
}

test "of two equally near landings, the anchor takes the one in the point's cell" {
  var field = Field.new(64, 64), expected = Field.new(64, 64)
  Stamp.of(drawn(["#"])).place_on(edit field, Point { x: 5.5, y: 5.5 })
  expected.set(5, 5, 1.0)
  expect field == expected

  Stamp.of(drawn(["##", "##"])).place_on(edit field, Point { x: 5.0, y: 5.0 })
  for (x, y) in [(6, 5), (5, 6), (6, 6)] { expected.set(x, y, 1.0) }
  expect field == expected
}

test "a coordinate is a tie if it's within rounding of one, and not otherwise" {
  var field = Field.new(64, 64), expected = Field.new(64, 64)
  Stamp.of(drawn(["#"])).place_on(edit field, Point { x: 5.5000004, y: 5.5000006 })
  expected.set(5, 6, 1.0)
  expect field == expected
}

// Positions are in thirtieths of a cell, so ties are exact here, and are rounded for the stamp.
test "an anchor lands as near to the point as it can, and on a tie in the point's cell" {
  cells = List.filled_by(7, cell => Int(cell) - 3)
  for anchor in -30..=30 {
    for at in -45..=45 {
      best = cells.min_by(cell => {
        landed = 30 * cell + anchor
        ((landed - at).abs(), (landed + 14).floor_div(30) != (at + 14).floor_div(30))
      }) else panic("there are cells")

      var field = Field.new(7, 7)
      (from, to) = (F64(anchor) / 30.0, F64(at) / 30.0)
      stamp = Stamp { picture: drawn(["#"]), anchor: Point { x: from, y: from } }
      stamp.place_on(edit field, Point { x: to + 1e-12, y: to - 1e-12 })
      expect field.get(best, best) == 1.0
    }
  }
}

test "a stamp that's larger than the field wraps onto itself" {
  var field = drawn([".."])
  Stamp.of(drawn(["91234"])).place_on(edit field, Point { x: 0.0, y: 0.0 })
  expect field == drawn(["93"])
}

test "an angle, a position or channels that don't fit are refused" {
  stamp = Stamp.of(drawn(["#"]))
  bad = each(F64.nan(), F64.infinity())
  var field = Field.new(2, 2), layered = Field.new(2, 2, channels: 2)
  expect stamp.turned(bad) fails :bad_angle
  expect stamp.place_on(edit field, Point { x: 0.0, y: bad }) fails :bad_position
  expect stamp.place_on(edit field, Point { x: bad, y: 0.0 }) fails :bad_position
  expect stamp.place_on(edit layered, Point { x: 0.0, y: 0.0 }) fails :different_channels
}
