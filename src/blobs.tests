import random
import ./helpers { drawn }

// Each blob's cells as a letter of its own.
fn lettered(rows: [Str], threshold: F32 = 0.0, link: Size = 1) -> List<Text> {
  field = drawn(rows)
  letters = find(field, threshold, link).owners.map(owner => {
    if owner is some(blob) { u8('a' + blob) } else { '.' }
  })

  letters.chunks(field.grid.width).map(row => row.utf8_lossy())
}

test "cells that meet at a corner are one blob" {
  expect lettered(["#..#.", ".#...", "....."]) == ["a..b.", ".a...", "....."]
}

test "a blob holds together across the edges and the corners" {
  expect lettered(["..#..", ".....", "#...#", ".....", "..#.."])
    == ["..a..", ".....", "b...b", ".....", "..a.."]

  expect lettered(["#...", "....", "...#"]) == ["a...", "....", "...a"]
}

test "a cell that's just at the threshold isn't above it" {
  expect lettered(["434."], 0.3) == ["a.b."]
}

test "a longer link bridges a gap, across the edge too" {
  expect lettered(["#.#..#..#."], link: 2) == ["a.a..b..a."]
  expect lettered(["#.#..#..#."], link: 1000) == ["a.a..a..a."]
}

test "a cell's channels count together" {
  field = Field.from_rows([[[0.25, 0.25, 0.0]], [[0.25, 0.0, 0.25]]])
  expect find(field, 0.4, 1).members == [[0]]
}

test "the blobs are what spreading the least cell number gives" (seed: u32) {
  var rng = random.new(seed)
  grid = Grid { width: 1 + rng.below(12), height: 1 + rng.below(12) }
  link = 1 + rng.below(3)
  side = 2 * link + 1
  density = 0.6 * rng.float() / F64(link * link)
  is_solid = List.filled_by(grid.size(), _ => rng.chance(density))

  var least = List.filled_by(grid.size(), cell => cell), has_changed = true
  while has_changed {
    has_changed = false
    for cell in 0..grid.size() {
      for step in 0..side * side {
        other = grid.cell_at(
          cell % grid.width + step % side - link,
          cell / grid.width + step / side - link,
        )
        if is_solid[cell] and is_solid[other] and least[other] < least[cell] {
          least[cell] = least[other]
          has_changed = true
        }
      }
    }
  }

  solid = List.filled_by(grid.size(), cell => Size(cell)).filter(cell => is_solid[cell])
  firsts = solid.filter(cell => least[cell] == cell)
  blobs = separate(grid, link, is_solid)
  expect blobs.members.map(cells => cells.sorted())
    == firsts.map(first => solid.filter(cell => least[cell] == first))

  for cell, owner in blobs.owners { expect owner == firsts.find(least[cell]) }
}
