// Works out what each cell senses: the mean of the cells around it, weighted by a ring.
//
// The sum is taken directly, and not by a Fourier transform. So any grid size is as good as
// another, empty space senses exactly 0, and a pattern behaves the same wherever it stands.
import ./field { is_shade, nearest_shade }
import ./grid { Grid }
import ./ring { Ring }

// How many cells of a row are summed side by side.
const lanes = 32

// A smaller weight can't be felt, and its products would be subnormal floats, which are slow.
const least_weight = 1e-15

// A ring is symmetric, so only a quarter is kept: quarter[dy][dx] weighs the four cells at
// (±dx, ±dy). On an axis those four name each cell twice, so the weights there are halved.
pub type Kernel { reach: Size, quarter: List<List<F32>> }

// A channel's values, laid out for one kernel. Each row has its wrapped neighbors on both sides.
pub type Padded { grid: Grid, rows: List<List<F32>>, is_blank: List<Bool> }

// Returns none if the ring isn't valid, or gives no cell any weight.
pub fn Kernel.of(ring: Ring) -> Kernel? {
  if not ring.is_valid() { return none }
  reach = ring.radius.to_int() else panic("a valid radius is small")
  tallest = ring.peaks.max() else panic("a valid ring has a peak")
  weights = List.filled_by(reach + 1, dy => List.filled_by(reach + 1, dx => {
    ring.weight(F64(dx * dx + dy * dy).sqrt()) / tallest * axis_share(dx) * axis_share(dy)
  }))

  var total = 0.0
  for row in weights {
    for weight in row { total += 4.0 * weight }
  }

  if total == 0.0 { return none }
  Kernel { reach, quarter: weights.map(row => scaled_row(row, total)) }
}

fn axis_share(offset: Int) -> F64 {
  if offset == 0 { 0.5 } else { 1.0 }
}

// Divides the weights by their total, and drops the zeros at the end.
fn scaled_row(weights: [F64], total: F64) -> List<F32> {
  var row =
    weights.map(weight => F32(if weight / total < least_weight { 0.0 } else { weight / total }))
  last = row.find_last_where(weight => weight > 0.0) else return []
  row.truncate(last + 1)
  row
}

pub fn Kernel.pad(self, grid: Grid, plane: [F32]) -> Padded {
  width = grid.width
  padded_width = width.round_up(lanes) + 2 * @reach
  var rows = List<List<F32>>(), is_blank = List<Bool>()
  for y in 0..grid.height {
    row = plane[y * width..(y + 1) * width]
    var padded = copy row[(-@reach).floor_mod(width)..]
    while padded.size < padded_width { padded.extend(row.first_items(padded_width - padded.size)) }
    padded.truncate(padded_width)
    rows.push(padded)
    is_blank.push(row.all(value => value == 0.0))
  }

  Padded { grid, rows, is_blank }
}

// What each cell of row y senses. The source has to come from this kernel's `pad`.
pub fn Kernel.sense_row(self, source: Padded, y: Int) -> List<F32> {
  claim every mean in result { is_shade(mean) }

  grid = source.grid
  var sensed = List.filled(grid.width.round_up(lanes), F32(0))
  var folded = List.filled(sensed.size + 2 * @reach, F32(0))
  for dy, weights in @quarter {
    above = (y - dy).floor_mod(grid.height)
    below = (y + dy).floor_mod(grid.height)
    if source.is_blank[above] and source.is_blank[below] { continue }
    fold(source.rows[above], source.rows[below], edit folded)
    add_weighted(folded, weights, @reach, edit sensed)
  }

  // The rounded weights can add up to a little more than 1.
  for edit mean in sensed { mean = nearest_shade(mean) }
  sensed.truncate(grid.width)
  sensed
}

simd fn fold(above: [F32], below: [F32], edit folded: [F32]) {
  require above.size == folded.size, below.size == folded.size

  for x in 0..folded.size { folded[x] = above[x] + below[x] }
}

simd fn add_weighted(row: [F32], weights: [F32], reach: Size, edit sensed: [F32]) {
  require weights.size <= reach + 1, row.size == sensed.size + 2 * reach

  var at: Size = 0
  while at + lanes <= sensed.size {
    var sums = [F32(0); lanes]
    for dx, weight in weights {
      left = row[at + reach - dx..][..lanes]
      right = row[at + reach + dx..][..lanes]
      for k in 0..lanes { sums[k] += weight * (left[k] + right[k]) }
    }

    for k in 0..lanes { sensed[at + k] += sums[k] }
    at += lanes
  }
}
