import ./blobs
import ./helpers { drawn }

fn only_creature(field: Field) -> Creature {
  [cells] = blobs.find(field, 0.0, 2).members else panic("the picture has one blob")
  measure(0, 0, field, cells, 2)
}

test "the center leans toward the fuller cells" {
  creature = only_creature(drawn([".....", ".5#..", "..5..", "....."]))
  expect creature.center == Point { x: 1.75, y: 1.25 }
  expect creature.mass == 2.0 and creature.area == 3
}

test "a creature on the corner has its center there, and not in the middle of the grid" {
  expect only_creature(drawn(["#...#", ".....", "#...#"])).center == Point { x: 4.5, y: 2.5 }
  expect only_creature(drawn(["##..#", "....."])).center == Point { x: 0.0, y: 0.0 }
}

test "a creature that's wider than half the grid is still measured in one piece" {
  expect only_creature(drawn(["####.##", "......."])).center.x == 0.5
}

test "a creature with gaps of its own is opened at the widest gap" {
  expect only_creature(drawn([".#.#....#.#"])).center.x == 0.0
  expect only_creature(drawn(["#.#.#.#.#...."])).center.x == 4.0
}

test "a band around the whole grid is measured from the left edge" {
  expect only_creature(drawn(["....", "####", "...."])).center == Point { x: 1.5, y: 1.0 }
}

test "each channel has its own mass" {
  creature = only_creature(Field.from_rows([[[0.25, 0.0, 0.0]], [[0.25, 0.5, 0.0]]]))
  expect creature.channel_masses == [0.25, 0.75] and creature.mass == 1.0
  expect creature.center.x == 0.5
}
