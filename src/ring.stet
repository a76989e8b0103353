// Ring shapes, which say how much a cell cares about another at each distance.

// The table of weights has radius² entries, so this is where it would reach a field's limit.
const max_radius = 1_048_576.0

// How the weight rises and falls from a band's inner edge to its outer one. Each is 1 midway.
pub type Profile =
  // exp(4 - 1 / (t (1 - t))), where t goes from 0 to 1 across the band.
  | smooth
  // (4 t (1 - t))⁴
  | polynomial
  // A Gaussian, with this standard deviation as a share of the band.
  | bell(F64)
  | flat

// The disc within the radius is divided into equally wide bands, one for each peak, from the inside
// out. A peak is its band's height, and only matters in proportion to the others.
pub data Ring { radius: F64, peaks: List<F64> = [1.0], profile: Profile = :smooth }

pub fn Ring.is_valid(self) -> Bool {
  if @profile is :bell(width) and not (width.is_finite() and width > 0.0) { return false }
  0.0 < @radius <= max_radius
    and @peaks.all(peak => peak.is_finite() and peak >= 0.0)
    and @peaks.any(peak => peak > 0.0)
}

// The weight of a cell at this distance, before the ring's weights are scaled to add up to 1. It
// only means something for a valid ring.
pub fn Ring.weight(self, distance: F64) -> F64 {
  if not 0.0 <= distance < @radius { return 0.0 }

  // Dividing last keeps the edge between two bands exact.
  position = distance * F64(@peaks.size) / @radius
  band = position.to_int_clamped(0, @peaks.size - 1)
  @peaks[band] * @profile.height(position - F64(band))
}

fn Profile.height(self, across: F64) -> F64 {
  arch = 4.0 * across * (1.0 - across)
  match self {
    :smooth => if arch > 0.0 { (4.0 - 4.0 / arch).exp() } else { 0.0 }
    :polynomial => arch.powi(4)
    :bell(width) => (-0.5 * ((across - 0.5) / width).powi(2)).exp()
    :flat => 1.0
  }
}
