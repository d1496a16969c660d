// How wide a box is beside the features of a term, which is known without sampling it.
//
// A product's samples can't be trusted to show this. Two factors can make a peak where neither has
// one, and one factor's slope can disguise another's peak. But neither can happen in a box across
// which the bell and each other factor change gently.
import math
import ./bell { Parabola }
import ./factor { Axes, Factor, pole_axes }
import ./floats { larger, smaller, square }
import ./geometry { Edges, Side, widest_axis }
import ./integrand { Integrand }
import ./term { max_dimensions }

// The rules see a term's shape if its steepness, taken as a vector, is no longer than this.
const max_seen = 4.0

// Genz and Malik's rule errs by 3e-8 for exp(x) from -1 to 1, and by 1e-6 or so across more axes.
const error_at_one = 1e-6

// Beside a peak that falls as 1 / r², the higher derivatives grow as if it were this much nearer.
pub const tail_sharpness = 2.5

// A Gaussian by itself is as hard as exp(K x) with a K of this over its width.
pub const bell_sharpness = 1.5

// This takes the square of a steepness.
pub inline fn is_seen(squared: F64) -> Bool { squared <= max_seen * max_seen }

// The least error to allow for a plain resonance that's seen, as a share of the highest sample.
// It's a tenth of the likely one, so that it adds little work unless the rules have agreed by
// chance.
pub inline fn least_error(squared: F64) -> F64 { 0.1 * error_at_one * square(square(squared)) }

// The squared steepness of a plain term's peak, which is 0 for a function that has none.
//
// It's a product's, less what would halve many boxes for nothing. No other factor can make a peak
// on this one's slope, so a Gaussian's slope doesn't count, and nor does an exponential or a rising
// power. And in more than three dimensions, not every side counts in full.
pub fn of_peak(integrand: Integrand, box: [Side], edges: [Edges]) -> F64 {
  per_length = match integrand {
    :gaussian(_, width) => bell_sharpness / width
    :lorentzian(_, _) | :breit_wigner(_, _) => rate(integrand, edges)
    :power(exponent) if exponent < 0.0 => rate(integrand, edges)
    :power(_) | :exponential(_) | :cosine(_) | :log => return 0.0
  }

  widest = box[widest_axis(box)].half_width
  sides = math.sum_of(box, side => square(side.half_width / widest))
  square(per_length * widest) * sides_that_count(sides, weight_beyond_three(integrand))
}

// For a box whose diagonal is that of a cube with this many of its widest side.
pub inline fn sides_that_count(sides: F64, weight_beyond_three: F64) -> F64 {
  larger(smaller(sides, 3.0 + weight_beyond_three * (sides - 3.0)), 0.0)
}

// These are from trials like test/peak_survey.stet, in up to eight dimensions.
pub inline fn weight_beyond_three(integrand: Integrand) -> F64 {
  match integrand {
    // Its ridge crosses every axis.
    :breit_wigner(_, _) => 1.0
    // Their tails hold more of the integral with each side, until at five the peak hardly matters.
    :lorentzian(_, _) | :power(_) => -1.5
    else => 0.0
  }
}

// A product's steepness.
pub type Steepness {
  // For each axis, about the K with which exp(K x) would be as hard to integrate from -1 to 1.
  by_axis: [F64; max_dimensions] = [0.0; max_dimensions],
  poles: Axes = Axes {},  // The axes of the poles that the box touches.
}

pub fn Steepness.of(factors: [Factor], box: [Side], edges: [Edges]) -> Steepness {
  from_zero = Axes.matching(edges, side => side.low == 0.0)
  var steepness = Steepness { poles: pole_axes(factors, from_zero) }
  for axis, side in box {
    steepness.by_axis[axis] = Parabola.of(factors, axis, side).steepness()
  }

  for factor in factors {
    // Halving never makes this one gentler, so its axis would keep a pole's from being halved.
    is_scale_free = factor.integrand is :power(_) | :log and factor.axes.is_within(from_zero)
    if is_scale_free and steepness.poles.size() > 0 { continue }

    per_length = rate(factor.integrand, factor.axes.pick(edges))
    for axis, side in box {
      if factor.axes.has(axis) { steepness.by_axis[axis] += side.half_width * per_length }
    }
  }

  steepness
}

// How fast a factor changes along each of its own axes, for its size.
fn rate(integrand: Integrand, own: [Edges]) -> F64 {
  sum = Edges.sum(own)
  mean_sum = (sum.low + sum.high) / 2.0
  match integrand {
    :gaussian(_, _) | :exponential(_) => 0.0  // These are in the bell.
    :lorentzian(center, width) => {
      var distance = width
      for side in own { distance = max(distance, side.distance_to(center)) }
      tail_sharpness / distance
    }
    :breit_wigner(mass, width) => tail_sharpness / max(mass * width, sum.distance_to(mass * mass))
    :cosine(frequency) => frequency.abs()
    :power(p) if p < 0.0 => (p * (p - 1.0)).sqrt() / sum.low
    :power(p) => (p * (p - 1.0)).abs().sqrt() / mean_sum
    :log => 1.0 / mean_sum
  }
}

pub fn Steepness.steepest_axis(self) -> Size {
  @by_axis.find_max_by(it => it) else panic("there's an axis")
}

fn Steepness.squared(self) -> F64 { math.dot(@by_axis, @by_axis) }

pub fn Steepness.along(self, axes: Axes) -> Steepness {
  var kept = Steepness {}
  for axis, value in @by_axis {
    if axes.has(axis) { kept.by_axis[axis] = value }
  }

  kept
}

// About the error of a rule of degree 7, as a share of the largest sample.
pub fn Steepness.likely_error(self) -> F64 { error_at_one * @squared().powi(4) }

// Returns none if the samples see the product's shape, and otherwise the axis to halve.
pub fn Steepness.unseen_axis(self, box: [Side]) -> Size? {
  if not is_seen(@squared()) { return @steepest_axis() }

  // A pole's axes shrink together, which is what brings its ceiling down.
  var widest: Size? = none
  for axis, side in box {
    if @poles.has(axis)
        and not (widest is some(other) and box[other].half_width >= side.half_width) {
      widest = axis
    }
  }

  widest
}
