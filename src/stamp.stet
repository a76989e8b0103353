// A pattern that's apart from any world, and can be turned and placed on a field.
import ./field { Field, nearest_shade, total_of }
import ./grid { Grid, Point }
import ./problem { Problem }

// Positions this close are the same, apart from rounding. A center is worked out from cells'
// values, which have only about seven digits.
const rounding = 5e-7

// The picture's edges aren't joined. The anchor is the point of it that's aimed when it's placed.
pub data Stamp { picture: Field, anchor: Point }

// Makes a stamp whose anchor is the middle of its picture.
pub fn Stamp.of(take picture: Field) -> Stamp {
  grid = picture.grid
  Stamp { picture, anchor: Point { x: F64(grid.width - 1) / 2.0, y: F64(grid.height - 1) / 2.0 } }
}

// Puts the anchor as near to the point as whole cells allow, and wraps at the field's edges. Of two
// landings that are equally near, it takes the one in the point's cell. Each cell keeps the greater
// of its own value and the stamp's, so empty parts of a stamp erase nothing.
pub fn Stamp.place_on(self, edit field: Field, at: Point) fails Problem {
  claim if fails { identical(field, old field) }
  claim field.grid == old field.grid and field.channels() == (old field).channels()
  claim succeeds == @fits(old field, at)
  claim if succeeds { @is_placed(at, old field, field) }

  if @picture.channels() != field.channels() { fail :different_channels }
  left = corner(at.x, @anchor.x, field.grid.width) else fail :bad_position
  top = corner(at.y, @anchor.y, field.grid.height) else fail :bad_position
  grid = @picture.grid
  spec placement = Placement { from: grid, onto: field.grid, left, top }
  for channel, plane in @picture.planes {
    invariant every each, after in field.planes {
      if each < channel {
        is_overlaid(@picture.planes[each], placement, (old field).planes[each], after)
      } else {
        identical(after, (old field).planes[each])
      }
    }

    spec before = field.planes
    for cell, value in plane {
      // The other channels are left alone.
      invariant every each, after in field.planes {
        each == channel or identical(after, before[each])
      }

      invariant is_overlaid(plane[..cell], placement, before[channel], field.planes[channel])

      target = field.grid.cell_at(left + grid.column_of(cell), top + grid.row_of(cell))
      field.put(channel, target, max(field.planes[channel][target], value))
    }
  }
}

// Whether it has the field's channels, and the position is finite.
internal spec fn Stamp.fits(self, field: Field, at: Point) -> Bool {
  @picture.planes.size == field.planes.size
    and corner(at.x, @anchor.x, field.grid.width) is not none
    and corner(at.y, @anchor.y, field.grid.height) is not none
}

internal spec fn Stamp.is_placed(self, at: Point, before: Field, after: Field) -> Bool {
  left = corner(at.x, @anchor.x, before.grid.width) else return false
  top = corner(at.y, @anchor.y, before.grid.height) else return false
  placement = Placement { from: @picture.grid, onto: before.grid, left, top }
  after.grid == before.grid
    and after.planes.size == before.planes.size
    and @picture.planes.size == before.planes.size
    and every channel, plane in @picture.planes {
      is_overlaid(plane, placement, before.planes[channel], after.planes[channel])
    }
}

// Whether two of its cells that are above the threshold would land on the same cell of this grid.
// That's so wherever it's placed, or nowhere.
internal fn Stamp.wraps_onto_itself(self, grid: Grid, threshold: F32) -> Bool {
  claim result or @lands_apart(grid, threshold)

  from = @picture.grid
  var is_taken = List.filled(grid.size(), false)
  spec placement = Placement { from, onto: grid, left: 0, top: 0 }
  for cell, total in @picture.totals() {
    invariant every a in 0..cell {
      if @is_solid(a, threshold) { is_taken.get(placement.landing(a)) == true }
    }

    invariant @are_apart(cell, placement, threshold)

    if total > threshold {
      target = grid.cell_at(from.column_of(cell), from.row_of(cell))
      if is_taken[target] { return true }
      is_taken[target] = true
    }
  }

  proof shifting_joins_nothing(placement)
  false
}

// Wherever it's placed, each cell that's above the threshold lands on a cell of its own.
internal spec fn Stamp.lands_apart(self, grid: Grid, threshold: F32) -> Bool {
  every placement: Placement {
    if placement.from == @picture.grid and placement.onto == grid {
      @are_apart(@picture.planes[0].size, placement, threshold)
    }
  }
}

// Of the picture's first cells, no two that are above the threshold land together.
spec fn Stamp.are_apart(self, cells: Int, placement: Placement, threshold: F32) -> Bool {
  every a in 0..cells {
    every b in 0..a {
      if @is_solid(a, threshold) and @is_solid(b, threshold) {
        placement.landing(a) != placement.landing(b)
      }
    }
  }
}

spec fn Stamp.is_solid(self, cell: Int, threshold: F32) -> Bool {
  total_of(@picture.planes, cell, @picture.planes.size) > threshold
}

// Each cell has the greatest of its own value and those that land on it. So nothing is dimmed, and
// a cell on which nothing lands is as it was.
spec fn is_overlaid(values: [F32], placement: Placement, before: [F32], after: [F32]) -> Bool {
  after.size == before.size and every target, value in after {
    value >= before[target]
      and (every cell, stamped in values { placement.landing(cell) != target or value >= stamped })
      and (value == before[target]
        or any cell, stamped in values { placement.landing(cell) == target and value == stamped })
  }
}

// A picture's top left cell is put at (left, top).
spec data Placement { from: Grid, onto: Grid, left: Int, top: Int }

spec fn Placement.landing(self, cell: Int) -> Int {
  x = (@left + cell % @from.width).floor_mod(@onto.width)
  y = (@top + cell / @from.width).floor_mod(@onto.height)
  y * @onto.width + x
}

// Cells that land apart still do if the picture is put somewhere else.
proof fn shifting_joins_nothing(placement: Placement) {
  require placement.left == 0, placement.top == 0

  claim every shifted: Placement {
    every a: Size {
      every b: Size {
        if shifted.from == placement.from
            and shifted.onto == placement.onto
            and shifted.landing(a) == shifted.landing(b) {
          placement.landing(a) == placement.landing(b)
        }
      }
    }
  } by {
    (width, onto) = (placement.from.width, placement.onto)
    shift_cancels(shifted.left, a % width, b % width, onto.width)
    shift_cancels(shifted.top, a / width, b / width, onto.height)
  }
}

proof fn shift_cancels(shift: Int, a: Int, b: Int, length: Int) {
  require length >= 1

  claim if (shift + a).floor_mod(length) == (shift + b).floor_mod(length) {
    a.floor_mod(length) == b.floor_mod(length)
  }
}

// Where the picture's first column or row lands, or none if that isn't finite.
fn corner(at: F64, anchor: F64, length: Int) -> Int? {
  tested claim if 1 <= length <= 1 << 48 { (result is not none) == (at - anchor).is_finite() }

  // If ties all went one way, an animal would creep that way each time that it was steered.
  exact = at - anchor
  is_tie = (exact - exact.floor()).is_near(0.5, rounding)
  nearest = if is_tie { cell_of(at) - cell_of(anchor) } else { exact.round() }
  nearest.floor_mod(F64(length)).to_int()
}

// A position on the line between two cells is in the one on its left, or above.
fn cell_of(position: F64) -> F64 { (position - 0.5 - rounding).ceil() }

// Turns the stamp clockwise, as it's seen with y growing downward. Whole quarter turns are exact.
// Any other angle keeps the mass but blurs a little, so turn the original, and not a turned copy.
pub fn Stamp.turned(self, degrees: F64) -> Stamp fails Problem {
  claim if succeeds { degrees.is_finite() }

  if not degrees.is_finite() { fail :bad_angle }
  angle = degrees.floor_mod(360.0)
  quarters = (angle / 90.0).round().to_int() else panic("the angle is from 0 to 360")
  var stamp = copy self
  for _ in 0..quarters % 4 {
    stamp = stamp.moved(point => Point { x: -point.y, y: point.x })
  }

  // Three shears make a rotation. A shear slides whole rows or columns, so it can't pile values up
  // past 1 or lose any, as sampling a rotated picture would.
  rest = (angle - 90.0 * F64(quarters)).to_radians()
  if rest == 0.0 { return stamp }
  sideways = -(rest / 2.0).tan()
  downward = rest.sin()
  stamp
    .moved(point => Point { x: point.x + sideways * point.y, y: point.y })
    .moved(point => Point { x: point.x, y: point.y + downward * point.x })
    .moved(point => Point { x: point.x + sideways * point.y, y: point.y })
}

// Applies a linear map about the middle cell, onto a picture that's just large enough. A value that
// lands between cells is shared among them.
fn Stamp.moved(self, map: fn(Point) -> Point) -> Stamp fails Problem {
  grid = @picture.grid
  (middle_x, middle_y) = (F64(grid.width / 2), F64(grid.height / 2))
  var landings = List<(Size, Point)>()
  for cell, total in @picture.totals() {
    from = Point { x: F64(grid.column_of(cell)) - middle_x, y: F64(grid.row_of(cell)) - middle_y }
    if total > 0.0 { landings.push((cell, map(from))) }
  }

  (left, width) = covered(landings.map(landing => landing.1.x))
  (top, height) = covered(landings.map(landing => landing.1.y))
  var picture = Field.new(width, height, @picture.channels())
  for (cell, point) in landings {
    for channel, plane in @picture.planes {
      share_out(edit picture, channel, Point { x: point.x - left, y: point.y - top }, plane[cell])
    }
  }

  anchor = map(Point { x: @anchor.x - middle_x, y: @anchor.y - middle_y })
  Stamp { picture, anchor: Point { x: anchor.x - left, y: anchor.y - top } }
}

// The first cell that these positions reach, and how many cells there are from it to the last. A
// blank picture still needs one cell.
fn covered(positions: [F64]) -> (F64, Int) {
  first = (positions.min() else 0.0).floor()
  last = (positions.max() else 0.0).ceil()
  (first, whole(last - first) + 1)
}

fn share_out(edit picture: Field, channel: Size, point: Point, value: F64) {
  for y in whole(point.y.floor())..=whole(point.y.ceil()) {
    for x in whole(point.x.floor())..=whole(point.x.ceil()) {
      share = (1.0 - (point.x - F64(x)).abs()) * (1.0 - (point.y - F64(y)).abs())
      cell = y * picture.grid.width + x
      picture.put(channel, cell, nearest_shade(picture.planes[channel][cell] + share * value))
    }
  }
}

fn whole(position: F64) -> Int {
  position.to_int() else panic("a position in a picture is small")
}
