// How wide a box is beside the features of a product, which is known without sampling it.
//
// A product's samples can't be trusted to show this. Two factors can make a peak where neither has
// one, and one factor's slope can disguise another's peak. But neither can happen in a box across
// which the bell and each other factor change gently.
import math
import ./bell { Parabola }
import ./blind_spots { Edges }
import ./factor { Axes, Factor, pole_axes }
import ./integrand { Integrand }
import ./rule { Side }
import ./term { max_dimensions }

// The rules see a product's shape if its steepness, taken as a vector, is no longer than this.
const max_seen = 4.0

// Genz and Malik's rule errs by 3e-8 for exp(x) from -1 to 1, and by 1e-6 or so across more axes.
const error_at_one = 1e-6

// Beside a peak that falls as 1 / r², the higher derivatives grow as if it were this much nearer.
const tail_sharpness = 2.5

pub type Steepness {
  // For each axis, about the K with which exp(K x) would be as hard to integrate from -1 to 1.
  by_axis: [F64; max_dimensions] = [0.0; max_dimensions],
  poles: Axes = Axes {},  // The axes of the poles that the box touches.
}

pub fn Steepness.of(factors: [Factor], box: [Side], edges: [Edges]) -> Steepness {
  from_zero = Axes.matching(edges, side => side.low == 0.0)
  var steepness = Steepness { poles: pole_axes(factors, from_zero) }
  for axis, side in box {
    steepness.by_axis[axis] = Parabola.of(factors, axis, side).steepness()
  }

  for factor in factors {
    // Halving never makes this one gentler, so its axis would keep a pole's from being halved.
    is_scale_free = factor.integrand is :power(_) | :log and factor.axes.is_within(from_zero)
    if is_scale_free and steepness.poles.size() > 0 { continue }

    per_length = rate(factor.integrand, factor.axes.pick(edges))
    for axis, side in box {
      if factor.axes.has(axis) { steepness.by_axis[axis] += side.half_width * per_length }
    }
  }

  steepness
}

// How fast a factor changes along each of its own axes, for its size.
fn rate(integrand: Integrand, own: [Edges]) -> F64 {
  sum = Edges.sum(own)
  mean_sum = (sum.low + sum.high) / 2.0
  match integrand {
    :gaussian(_, _) | :exponential(_) => 0.0  // These are in the bell.
    :lorentzian(center, width) => {
      var distance = width
      for side in own { distance = max(distance, side.distance_to(center)) }
      tail_sharpness / distance
    }
    :breit_wigner(mass, width) => tail_sharpness / max(mass * width, sum.distance_to(mass * mass))
    :cosine(frequency) => frequency.abs()
    :power(p) if p < 0.0 => (p * (p - 1.0)).sqrt() / sum.low
    :power(p) => (p * (p - 1.0)).abs().sqrt() / mean_sum
    :log => 1.0 / mean_sum
  }
}

pub fn Steepness.steepest_axis(self) -> Size {
  @by_axis.find_max_by(it => it) else panic("there's an axis")
}

fn Steepness.squared(self) -> F64 { math.dot(@by_axis, @by_axis) }

pub fn Steepness.along(self, axes: Axes) -> Steepness {
  var kept = Steepness {}
  for axis, value in @by_axis {
    if axes.has(axis) { kept.by_axis[axis] = value }
  }

  kept
}

// About the error of a rule of degree 7, as a share of the largest sample.
pub fn Steepness.likely_error(self) -> F64 { error_at_one * @squared().powi(4) }

// Returns none if the samples see the product's shape, and otherwise the axis to halve.
pub fn Steepness.unseen_axis(self, box: [Side]) -> Size? {
  if not @squared() <= max_seen * max_seen { return @steepest_axis() }

  // A pole's axes shrink together, which is what brings its ceiling down.
  var widest: Size? = none
  for axis, side in box {
    if @poles.has(axis)
        and not (widest is some(other) and box[other].half_width >= side.half_width) {
      widest = axis
    }
  }

  widest
}
