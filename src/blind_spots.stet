// A rule knows only its samples. If they all miss a narrow peak, its two estimates agree on 0, and
// the region would never be looked at again. If just one or two of them touch it, the estimates can
// agree by chance. But each built-in function's peak has a known place and width, so this module
// can tell when either may have happened to a plain term.
import math
import ./geometry { Edges, Side }
import ./integrand { Integrand }
import ./rule { Estimate }
import ./steepness { Steepness }

// Whether the samples saw the function's shape, with the error of the estimate's mean.
pub type Sight =
  | seen(error: F64)    // This is an estimate, from the rules.
  | unseen(bound: F64)  // This holds whatever lies between the samples.

pub fn check(integrand: Integrand, box: [Side], edges: [Edges], estimate: Estimate) -> Sight {
  if integrand is :cosine(frequency) { return check_wave(frequency, box, estimate) }

  // A log's singularity is too weak to hide anything.
  sum = sum_at_peak(integrand, edges) else return :seen(estimate.gap)
  var peak = [sum]
  integrand.shape(edit peak)

  // Samples are further from a box's corners in more dimensions, so more slack is allowed there.
  is_touched = peak[0] <= 2.0 * F64(box.size) * estimate.highest
  steep = Steepness.of_peak(integrand, box, edges)
  if not (is_touched and steep.is_seen()) {
    // These functions aren't negative, so the true mean is between 0 and the ceiling.
    ceiling = min(peak[0], singular_ceiling(integrand, box))
    return :unseen(max(estimate.mean, ceiling - estimate.mean))
  }

  // Genz and Malik's rules often agree by chance across a resonance's ridge, even one that's seen.
  if box.size > 1 and integrand is :breit_wigner(_, _) {
    return :seen(max(estimate.gap, steep.least_error() * estimate.highest))
  }

  :seen(estimate.gap)
}

// The sum of parts where the function is highest in the box, or none for one that changes sign.
pub inline fn sum_at_peak(integrand: Integrand, edges: [Edges]) -> F64? {
  sum = Edges.sum(edges)
  match integrand {
    :gaussian(center, _) | :lorentzian(center, _) =>
      math.sum_of(edges, side => integrand.part(center.clamp(side.low, side.high)))
    :breit_wigner(mass, _) => (mass * mass).clamp(sum.low, sum.high)
    :exponential(slope) | :power(slope) => if slope < 0.0 { sum.low } else { sum.high }
    :cosine(_) | :log => none
  }
}

// Samples that span more than a period can make a fast wave look like a slow one.
fn check_wave(frequency: F64, box: [Side], estimate: Estimate) -> Sight {
  is_seen = box.all(side => frequency.abs() * side.half_width <= math.pi)
  if is_seen { :seen(estimate.gap) } else { :unseen(1.0 + estimate.mean.abs()) }
}

// A bound on the mean of a negative power, which is finite even if its peak isn't. It moves the box
// to the origin, and uses that n coordinates add up to at least n times their geometric mean.
fn singular_ceiling(integrand: Integrand, box: [Side]) -> F64 {
  n = F64(box.size)
  :power(exponent) = integrand else return F64.infinity()
  if not -n < exponent < 0.0 { return F64.infinity() }

  var ceiling = 1.0
  for side in box {
    ceiling *= (2.0 * n * side.half_width).pow(exponent / n) / (1.0 + exponent / n)
  }

  ceiling
}
