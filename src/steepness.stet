// How wide a box is beside the features of a term, which is known without sampling it. The samples
// can't be trusted to show this. They may just touch a peak, two factors can make a peak where
// neither has one, and one factor's slope can disguise another's peak. But none of that can happen
// in a box across which each function changes gently.
//
// Both kinds of term come to a Steepness, which says whether the samples saw the term's shape. A
// plain term's is that of its one peak. A product's is put together from a Profile of its axes.
import math
import ./bell { Parabola }
import ./factor { Axes, Factor, pole_axes }
import ./floats { larger, smaller, square }
import ./geometry { Edges, Side, widest_axis }
import ./integrand { Integrand }
import ./term { max_dimensions }

// Along one axis, a steepness is about the K with which exp(K x) would be as hard to integrate from
// -1 to 1. A box's is the length of the vector of those, and is kept squared to save the root.
pub data Steepness { squared: F64 }

// The samples see a term's shape up to this steepness.
const max_seen = 4.0

// Genz and Malik's rule errs by 3e-8 for exp(x) from -1 to 1, and by 1e-6 or so across more axes.
const error_at_one = 1e-6

pub inline fn Steepness.is_seen(self) -> Bool { @squared <= max_seen * max_seen }

// About the error of a rule of degree 7, as a share of the largest sample.
pub fn Steepness.likely_error(self) -> F64 { error_at_one * @eighth_power() }

// The least error to allow for a plain resonance that's seen. It's a tenth of the likely one, so
// that it adds little work unless the rules have agreed by chance.
pub inline fn Steepness.least_error(self) -> F64 { 0.1 * error_at_one * @eighth_power() }

inline fn Steepness.eighth_power(self) -> F64 { square(square(@squared)) }

// Beside a peak that falls as 1 / r², the higher derivatives grow as if it were this much nearer.
pub const tail_sharpness = 2.5

// A Gaussian by itself is as hard as exp(K x) with a K of this over its width.
pub const bell_sharpness = 1.5

// How fast a function changes along each of its own axes, for its size.
fn rate(integrand: Integrand, own: [Edges]) -> F64 {
  sum = Edges.sum(own)
  mean_sum = (sum.low + sum.high) / 2.0
  match integrand {
    :gaussian(_, _) | :exponential(_) => 0.0  // The callers add these.
    :lorentzian(center, width) => {
      var distance = width
      for side in own { distance = max(distance, side.distance_to(center)) }
      tail_sharpness / distance
    }
    :breit_wigner(mass, width) => tail_sharpness / max(mass * width, sum.distance_to(mass * mass))
    :cosine(frequency) => frequency.abs()
    :power(p) if p < 0.0 => (p * (p - 1.0)).sqrt() / sum.low
    :power(p) => (p * (p - 1.0)).abs().sqrt() / mean_sum
    :log => 1.0 / mean_sum
  }
}

// The steepness of a plain term's peak, which is 0 for a function that has none.
//
// It leaves out the parts of a product's that would halve many boxes for nothing. No other factor
// can make a peak on this one's slope, so a Gaussian's slope doesn't count, and nor does an
// exponential or a rising power. And in more than three dimensions, not every side counts in full.
pub fn Steepness.of_peak(integrand: Integrand, box: [Side], edges: [Edges]) -> Steepness {
  per_length = match integrand {
    :gaussian(_, width) => bell_sharpness / width
    :lorentzian(_, _) | :breit_wigner(_, _) => rate(integrand, edges)
    :power(exponent) if exponent < 0.0 => rate(integrand, edges)
    :power(_) | :exponential(_) | :cosine(_) | :log => return Steepness { squared: 0.0 }
  }

  widest = box[widest_axis(box)].half_width
  sides = math.sum_of(box, side => square(side.half_width / widest))
  Steepness.of_cube(per_length * widest, sides_that_count(integrand, sides))
}

// The steepness of a cube with this many sides, each of which is as steep as `along_side`.
pub inline fn Steepness.of_cube(along_side: F64, sides: F64) -> Steepness {
  Steepness { squared: square(along_side) * sides }
}

// These are from trials like test/peak_survey.stet, in up to eight dimensions.
const sides_in_full = 3.0
const sides_when_faded = 5.0

// How many of a box's sides count toward the steepness of a plain term's peak. The box has the
// diagonal of a cube with `sides` of its widest side, so that needn't be a whole number.
pub inline fn sides_that_count(integrand: Integrand, sides: F64) -> F64 {
  most = match integrand {
    // A resonance's ridge crosses every axis, so they all count.
    :breit_wigner(_, _) => sides
    // With each further side, these tails hold more of the integral and the peak matters less. So
    // the count falls in a straight line, from three at three sides to none at five.
    :lorentzian(_, _) | :power(_) =>
      sides_in_full - sides_in_full / (sides_when_faded - sides_in_full) * (sides - sides_in_full)
    else => sides_in_full
  }

  larger(smaller(sides, most), 0.0)
}

// A product's steepness along each axis. Its factors have their own axes, so this also says which
// one to halve.
pub type Profile {
  by_axis: [F64; max_dimensions] = [0.0; max_dimensions],
  poles: Axes = Axes {},  // The axes of the poles that the box touches.
}

pub fn Profile.of(factors: [Factor], box: [Side], edges: [Edges]) -> Profile {
  from_zero = Axes.matching(edges, side => side.low == 0.0)
  var profile = Profile { poles: pole_axes(factors, from_zero) }
  for axis, side in box {
    profile.by_axis[axis] = Parabola.of(factors, axis, side).steepness()
  }

  for factor in factors {
    // Halving never makes this one gentler, so its axis would keep a pole's from being halved.
    is_scale_free = factor.integrand is :power(_) | :log and factor.axes.is_within(from_zero)
    if is_scale_free and profile.poles.size() > 0 { continue }

    per_length = rate(factor.integrand, factor.axes.pick(edges))
    for axis, side in box {
      if factor.axes.has(axis) { profile.by_axis[axis] += side.half_width * per_length }
    }
  }

  profile
}

pub fn Profile.steepest_axis(self) -> Size {
  @by_axis.find_max_by(it => it) else panic("there's an axis")
}

pub fn Profile.steepness(self) -> Steepness { Steepness { squared: math.dot(@by_axis, @by_axis) } }

pub fn Profile.along(self, axes: Axes) -> Profile {
  var kept = Profile {}
  for axis, value in @by_axis {
    if axes.has(axis) { kept.by_axis[axis] = value }
  }

  kept
}

// Returns none if the samples see the product's shape, and otherwise the axis to halve.
pub fn Profile.unseen_axis(self, box: [Side]) -> Size? {
  if not @steepness().is_seen() { return @steepest_axis() }

  // A pole's axes shrink together, which is what brings its ceiling down.
  var widest: Size? = none
  for axis, side in box {
    if @poles.has(axis)
        and not (widest is some(other) and box[other].half_width >= side.half_width) {
      widest = axis
    }
  }

  widest
}
