import random
import ./helpers { drawn }

// Each blob's cells as a letter of its own.
fn lettered(rows: [Str], threshold: F32 = 0.0) -> List<Text> {
  field = drawn(rows)
  letters = find(field, threshold).owners.map(owner => {
    if owner is some(blob) { u8('a' + blob) } else { '.' }
  })

  letters.chunks(field.grid.width).map(row => row.utf8_lossy())
}

test "cells that meet at a corner are one blob" {
  expect lettered(["#..#.", ".#...", "....."]) == ["a..b.", ".a...", "....."]
}

test "a blob holds together across the edges and the corners" {
  expect lettered(["..#..", ".....", "#...#", ".....", "..#.."])
    == ["..a..", ".....", "b...b", ".....", "..a.."]

  expect lettered(["#...", "....", "...#"]) == ["a...", "....", "...a"]
}

test "a cell that's just at the threshold isn't above it" {
  expect lettered(["434."], 0.3) == ["a.b."]
}

test "a cell's channels count together" {
  field = Field.from_rows([[[0.25, 0.25, 0.0]], [[0.25, 0.0, 0.25]]])
  expect find(field, 0.4).members == [[0]]
}

test "the blobs are what spreading the least cell number gives" (seed: u32) {
  var rng = random.new(seed)
  grid = Grid { width: 1 + rng.below(9), height: 1 + rng.below(9) }
  density = 0.6 * rng.float()
  is_solid = List.filled_by(grid.size(), _ => rng.chance(density))

  var least = List.filled_by(grid.size(), cell => cell), has_changed = true
  while has_changed {
    has_changed = false
    for cell in 0..grid.size() {
      for step in 0..9 {
        other = grid.cell_at(cell % grid.width + step % 3 - 1, cell / grid.width + step / 3 - 1)
        if is_solid[cell] and is_solid[other] and least[other] < least[cell] {
          least[cell] = least[other]
          has_changed = true
        }
      }
    }
  }

  solid = List.filled_by(grid.size(), cell => Size(cell)).filter(cell => is_solid[cell])
  firsts = solid.filter(cell => least[cell] == cell)
  blobs = separate(grid, is_solid)
  expect blobs.members.map(cells => cells.sorted())
    == firsts.map(first => solid.filter(cell => least[cell] == first))

  for cell, owner in blobs.owners { expect owner == firsts.find(least[cell]) }
}
