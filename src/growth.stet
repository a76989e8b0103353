// Growth curves, which say how fast a cell fills or empties, given what it senses around it.

// What a cell senses is a weighted mean of values, so it's from 0 to 1. A rate of 1 fills an empty
// cell in one unit of time, and -1 empties a full one.
//
// The first three curves are 1 at their center, and fall to -1 away from it.
pub type Growth =
  // A Gaussian, whose width is its standard deviation.
  | bell(center: F64, width: F64)
  // A polynomial that's close to that Gaussian, and reaches -1 at three widths from the center.
  | hump(center: F64, width: F64)
  // Stays at 1 as far as one width from the center, and is -1 beyond that.
  | window(center: F64, width: F64)
  // Straight lines between (sensed, rate) points, and level beyond the first and the last.
  | points(List<(F64, F64)>)

pub fn Growth.is_valid(self) -> Bool {
  match self {
    :bell(center, width) | :hump(center, width) | :window(center, width) =>
      center.is_finite() and width.is_finite() and width > 0.0
    :points(points) => are_valid_points(points)
  }
}

fn are_valid_points(points: [(F64, F64)]) -> Bool {
  for at, (sensed, rate) in points {
    if not (0.0 <= sensed <= 1.0 and -1.0 <= rate <= 1.0) { return false }
    if at > 0 and points[at - 1].0 >= sensed { return false }
  }

  not points.is_empty()
}

// The curve's height, from -1 to 1. It only means something for a valid curve.
pub fn Growth.rate(self, sensed: F64) -> F64 {
  match self {
    :bell(center, width) => {
      away = (sensed - center) / width

      // Beyond nine widths the formula rounds to -1. Most cells are there, and exp is slow.
      if away.abs() > 9.0 { -1.0 } else { 2.0 * (-0.5 * away * away).exp() - 1.0 }
    }
    :hump(center, width) => {
      away = (sensed - center) / width / 3.0
      2.0 * max(1.0 - away * away, 0.0).powi(4) - 1.0
    }
    // By its distance from the center, rounding would put 1 outside the window of 0.7 and 0.3.
    :window(center, width) => if center - width <= sensed <= center + width { 1.0 } else { -1.0 }
    :points(points) => rate_between(points, sensed)
  }
}

fn rate_between(points: [(F64, F64)], sensed: F64) -> F64 {
  next = points.partition_point(point => point.0 <= sensed)
  if next == 0 { return points[0].1 }
  (left, left_rate) = points[next - 1]
  (right, right_rate) = points.get(next) else return left_rate
  left_rate + (right_rate - left_rate) * ((sensed - left) / (right - left))
}
