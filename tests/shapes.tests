// Draws a creature on flat paper, where its center and its outline are plain, and then wraps it
// onto a grid that's barely large enough. A world has to give back what was drawn.
import creatures { Field, Grid, Physics, Point, Stamp, World }
import random

// A walk that drifts down and to the right, by moves that are no longer than the link. Its top left
// corner is at (0, 0).
fn any_shape(edit rng: random.Rng, link: Int) -> List<(Int, Int)> {
  var cells: List<(Int, Int)> = [(0, 0)], x = 0, y = 0
  for _ in 0..rng.below(12) {
    x = max(x + link - rng.below(link + 2), 0)
    y = max(y + link - rng.below(link + 2), 0)
    cells.push_unique((x, y))
  }

  cells
}

// Whether the grid would link two cells across an edge of the paper.
fn meets_itself(cells: [(Int, Int)], grid: Grid, link: Int) -> Bool {
  laps = [(1, 0), (0, 1), (1, 1), (1, -1)]
  cells.any(a => cells.any(b => laps.any(lap => {
    (a.0 + lap.0 * grid.width - b.0).abs() <= link
      and (a.1 + lap.1 * grid.height - b.1).abs() <= link
  })))
}

fn picture_of(cells: [(Int, Int)]) -> Field {
  (right, bottom) = (cells.map(cell => cell.0).max() else 0, cells.map(cell => cell.1).max() else 0)
  var picture = Field.new(right + 1, bottom + 1)
  for (x, y) in cells { picture.set(x, y, 1.0) }
  picture
}

test "a creature that doesn't reach around the grid has its own center and outline" (seed: u32) {
  var rng = random.new(seed)
  link = 1 + rng.below(5)
  cells = any_shape(edit rng, link)
  picture = picture_of(cells)
  center = Point {
    x: F64(cells.sum(cell => cell.0)) / F64(cells.size),
    y: F64(cells.sum(cell => cell.1)) / F64(cells.size),
  }

  var grid = copy picture.grid
  while meets_itself(cells, grid, link) or rng.chance(0.5) {
    across = rng.below(2)
    grid = Grid { width: grid.width + across, height: grid.height + 1 - across }
  }

  var field = Field.new(grid.width, grid.height)
  corner = Point { x: F64(rng.below(grid.width)), y: F64(rng.below(grid.height)) }
  Stamp { picture, anchor: Point { x: 0.0, y: 0.0 } }.place_on(edit field, corner)
  world = World.new(Physics.new([]), field, link: link)
  [creature] = world.creatures else panic("the shape is in one piece")

  stamp = world.copy_out(creature.id)
  expect stamp.picture == picture
  expect stamp.anchor.x.is_near(center.x, 1e-9) and stamp.anchor.y.is_near(center.y, 1e-9)
  expect creature.center.x.is_near((corner.x + center.x).floor_mod(F64(grid.width)), 1e-9)
  expect creature.center.y.is_near((corner.y + center.y).floor_mod(F64(grid.height)), 1e-9)
}
