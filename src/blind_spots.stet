// A rule knows only its samples. If they all miss a narrow peak, its two estimates agree on 0, and
// the region would never be looked at again. If just one or two of them touch it, the estimates can
// agree by chance. But each built-in function's peak has a known place and width, so this module
// can tell when either may have happened.
import math
import ./geometry { Edges, Side }
import ./integrand { Integrand }
import ./rule { Estimate }
import ./steepness { Steepness }

// Returns none if the samples saw the function's shape. Otherwise returns a bound on the error of
// the estimate's mean, which holds whatever lies between them.
pub fn unseen_error(integrand: Integrand, box: [Side], edges: [Edges], estimate: Estimate) -> F64? {
  if integrand is :cosine(frequency) { return aliasing_error(frequency, box, estimate) }

  // A log's singularity is too weak to hide anything.
  var peak = [try sum_at_peak(integrand, edges)]
  integrand.shape(edit peak)

  // Samples are further from a box's corners in more dimensions, so more slack is allowed there.
  is_touched = peak[0] <= 2.0 * F64(box.size) * estimate.highest
  if is_touched and Steepness.of_peak(integrand, box, edges).is_seen() { return none }

  // These functions aren't negative, so the true mean is between 0 and the ceiling.
  ceiling = min(peak[0], singular_ceiling(integrand, box))
  max(estimate.mean, ceiling - estimate.mean)
}

// The error of the estimate's mean, if the samples saw the function's shape. Even then, Genz and
// Malik's rules often agree by chance across a resonance's ridge.
pub fn seen_error(integrand: Integrand, box: [Side], edges: [Edges], estimate: Estimate) -> F64 {
  if box.size == 1 or integrand is not :breit_wigner(_, _) { return estimate.gap }

  share = Steepness.of_peak(integrand, box, edges).least_error()
  max(estimate.gap, share * estimate.highest)
}

// The sum of parts where the function is highest in the box, or none for one that changes sign.
pub inline fn sum_at_peak(integrand: Integrand, edges: [Edges]) -> F64? {
  sum = Edges.sum(edges)
  match integrand {
    :gaussian(center, _) | :lorentzian(center, _) =>
      math.sum_of(edges, side => integrand.part(center.clamp(side.low, side.high)))
    :breit_wigner(mass, _) => (mass * mass).clamp(sum.low, sum.high)
    :exponential(slope) | :power(slope) => if slope < 0.0 { sum.low } else { sum.high }
    :cosine(_) | :log => none
  }
}

// Samples that span more than a period can make a fast wave look like a slow one.
fn aliasing_error(frequency: F64, box: [Side], estimate: Estimate) -> F64? {
  if box.all(side => frequency.abs() * side.half_width <= math.pi) { return none }
  1.0 + estimate.mean.abs()
}

// A bound on the mean of a negative power, which is finite even if its peak isn't. It moves the box
// to the origin, and uses that n coordinates add up to at least n times their geometric mean.
fn singular_ceiling(integrand: Integrand, box: [Side]) -> F64 {
  n = F64(box.size)
  :power(exponent) = integrand else return F64.infinity()
  if not -n < exponent < 0.0 { return F64.infinity() }

  var ceiling = 1.0
  for side in box {
    ceiling *= (2.0 * n * side.half_width).pow(exponent / n) / (1.0 + exponent / n)
  }

  ceiling
}
