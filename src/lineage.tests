import ./blobs
import ./helpers { drawn }

// Follows a single row of cells. The blobs before are 10, 11 and so on, and new ones start at 20.
fn followed(before: Str, after: Str) -> (List<Id>, List<Change>) {
  // Frames share a grid, since a world refuses a field of another size.
  require before.size == after.size

  earlier = blobs.find(drawn([before]), 0.0, 1)
  ids = List.filled_by(earlier.members.size, blob => 10 + blob)
  next = follow(Links.between(earlier, blobs.find(drawn([after]), 0.0, 1)), ids, 20)
  (next.ids, next.changes)
}

test "a one-to-one overlap keeps an identity, even by one cell or across the edge" {
  expect followed("###....", "..###..") == ([10], [])
  expect followed("..#..##", "#.#...#") == ([11, 10], [])
}

test "a creature that jumps clear of its old cells dies, and another is born" {
  expect followed("##....", "..##..") == ([20], [:died(10), :born(20)])
}

test "no part of a split keeps the identity, not even the largest" {
  expect followed("#######.", "#####.#.") == ([20, 21], [:split(10, [20, 21])])
}

test "a merger makes a new creature, and leaves a bystander alone" {
  expect followed("#.#.#.#.", "#####.#.") == ([20, 13], [:merged([10, 11, 12], 20)])
}

test "creatures that trade cells both split and merge" {
  expect followed("###.#.", "#.###.") == ([20, 21], [:split(10, [20, 21]), :merged([10, 11], 21)])
}

test "two blobs that overlap in two places still match one to one" {
  expect followed("####..", "#..###") == ([10], [])
}

expect followed("....", "....") == ([], [])
