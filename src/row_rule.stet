// The Genz-Malik rule and the search for blind spots, on a row of boxes at once. The samples, the
// weights and the choice of an axis are those of rule and blind_spots, and the results differ from
// theirs only by rounding. But the rule needs only the sums of its samples, so each function
// gathers its arithmetic in the way that's quickest for it.
//
// Those ways have limits. A lane that's beyond them gets NaN for a mean, and needs the scalar rule.
import math { pi }
import ./floats { larger, smaller, square }
import ./integrand { Integrand }
import ./rows { Lane, Row, lanes, largest, ones, row, zeros }
import ./rule { bend_ratio, corner_offset, inner_offset, outer_offset }
import ./series { Taylor }
import ./steepness { Steepness, bell_sharpness, tail_sharpness }
import ./term { max_dimensions }

part row_separable, row_fractions, row_series

// Above this the scalar rule's sums may overflow, so it has to decide whether the term is refused.
const max_sample = 1e299

// Like rule's Estimate, with the axis to halve. Any blind spot is already in the gap and the axis.
pub data Estimates { mean: Row, gap: Row, lowest: Row, highest: Row, axis: Row }

// One row for each of the three distances from the center at which the rule takes samples.
data ByOffset { inner: Row = zeros, outer: Row = zeros, corner: Row = zeros }

inline fn ByOffset.set(edit self, at: fn(F64) -> Row) {
  @inner = at(inner_offset)
  @outer = at(outer_offset)
  @corner = at(corner_offset)
}

// What moving each way along an axis adds to a sum.
data Steps { below: Row = zeros, above: Row = zeros }

data Axis {
  half_width: Row = zeros,
  ratios: ByOffset = ByOffset {},  // What a function has worked out from the half-width alone.
  outer: Steps = Steps {},
  corner: Steps = Steps {},
  inner_sum: Row = zeros,  // The sum of the two inner samples on this axis.
  outer_sum: Row = zeros,  // The sum of the two outer ones.
}

// What a function works out, besides each axis's sums.
data Samples {
  center: Row,
  plane_sum: Row,
  corner_mean: Row,
  lowest: Row,
  highest: Row,
  peak: Row,  // The function's largest value in the box, or 0 if no peak can hide there.
}

// Each thread has its own.
pub type RowRule {
  integrand: Integrand = :log,
  taylor: Taylor = series.log,  // For power and log.
  axes: List<Axis> = [],
  dimensions: Size = 0,
  resolution: F64 = 0.0,  // Rounding may move a box's edges by a small part of this.
  widest_axis: Row = zeros,
  widest: Row = zeros,  // The largest half-width.
  // How far the sum of the coordinates gets from the center's in the box.
  pub readonly box_reach: Row = zeros,
  rule_reach: Row = zeros,       // How far it gets at the samples.
  sides: Row = zeros,            // How many count toward a peak's steepness.
  pub readonly points: Int = 0,  // How many it has sampled in each lane.
}

pub fn RowRule.new() -> RowRule { RowRule {} }

pub inline fn RowRule.set_function(
  edit self,
  integrand: Integrand,
  dimensions: Size,
  resolution: F64,
) {
  require 2 <= dimensions <= max_dimensions

  if integrand != @integrand {
    if integrand is :power(exponent) { @taylor = series.power(exponent) }
    if integrand is :log { @taylor = series.log }
  }

  @integrand = integrand
  @dimensions = dimensions
  @resolution = resolution
  @axes.grow_to(dimensions, Axis {})
}

// Takes a row for each axis. A region's halves have the same widths, so they share this work.
pub simd fn RowRule.set_half_widths(edit self, half_widths: [Row]) {
  require half_widths.size == @dimensions

  var widest = zeros, second_widest = zeros, widest_axis = zeros, total = zeros
  for i, half_width in half_widths {
    @axes[i].half_width = half_width
    for k in 0..lanes {
      widest_axis[k] = if half_width[k] > widest[k] { F64(i) } else { widest_axis[k] }
      second_widest[k] = larger(second_widest[k], smaller(widest[k], half_width[k]))
      widest[k] = larger(widest[k], half_width[k])
      total[k] += half_width[k]
    }
  }

  @widest_axis = widest_axis
  @widest = widest
  @box_reach = total
  @rule_reach = row(k => {
    larger(outer_offset * (widest[k] + second_widest[k]), corner_offset * total[k])
  })

  if @integrand is not :exponential(_) | :cosine(_) | :log { @count_sides() }
  match @integrand {
    :gaussian(_, width) => @prepare_gaussian(width)
    :exponential(rate) => @prepare_exponential(rate)
    :cosine(frequency) => @prepare_cosine(frequency)
    :lorentzian(_, _) | :breit_wigner(_, _) | :power(_) | :log => {}
  }
}

inline fn RowRule.count_sides(edit self) {
  per_widest = row(k => 1.0 / @widest[k])
  var sides = zeros
  for axis in @axes[..@dimensions] {
    sides = row(k => sides[k] + square(per_widest[k] * axis.half_width[k]))
  }

  @sides = row(k => steepness.sides_that_count(@integrand, sides[k]))
}

// Takes a row for each axis, with the middles of boxes whose half-widths have been set.
pub simd fn RowRule.estimate(edit self, middles: [Row]) -> Estimates {
  require middles.size == @dimensions

  steep = @steepness_of_peak(middles)
  samples = match @integrand {
    :gaussian(center, width) => @sample_gaussian(middles, center, width)
    :exponential(rate) => @sample_exponential(sum_of(middles), rate)
    :cosine(frequency) => @sample_cosine(sum_of(middles), frequency)
    :lorentzian(center, width) => @sample_lorentzian(middles, center, width)
    :breit_wigner(mass, width) => @sample_breit_wigner(sum_of(middles), mass, width)
    :power(exponent) => @sample_power(sum_of(middles), exponent, steep)
    :log => @sample_log(sum_of(middles))
  }

  @points += rule.sample_count(@dimensions)
  var estimates = @weigh(samples)
  @allow_for_blind_spots(edit estimates, samples.peak, steep)
  estimates
}

// A Steepness for each lane. A loop over an array of records wouldn't be vectorized.
data SteepnessRow { squared: Row }

inline fn SteepnessRow.of(in_lane: fn(Lane) -> Steepness) -> SteepnessRow {
  SteepnessRow { squared: row(k => in_lane(k).squared) }
}

inline fn SteepnessRow.get(self, k: Lane) -> Steepness { Steepness { squared: @squared[k] } }

// This is Steepness.of_peak in each lane.
inline fn RowRule.steepness_of_peak(self, middles: [Row]) -> SteepnessRow {
  var length = zeros
  sharpness = match @integrand {
    :gaussian(_, width) => {
      per_length = bell_sharpness / width
      return SteepnessRow.of(k => Steepness.of_cube(per_length * @widest[k], @sides[k]))
    }
    :lorentzian(center, width) => {
      length = row(_ => width)
      for i, middle in middles {
        half_width = @axes[i].half_width
        length = row(k => larger(length[k], (middle[k] - center).abs() - half_width[k]))
      }

      tail_sharpness
    }
    :breit_wigner(mass, width) => {
      sum = sum_of(middles)
      length = row(k => larger(mass * width, (sum[k] - square(mass)).abs() - @box_reach[k]))
      tail_sharpness
    }
    :power(exponent) if exponent < 0.0 => {
      sum = sum_of(middles)
      length = row(k => sum[k] - @box_reach[k])
      (exponent * (exponent - 1.0)).sqrt()
    }
    :power(_) | :exponential(_) | :cosine(_) | :log => return SteepnessRow { squared: zeros }
  }

  SteepnessRow.of(k => Steepness.of_cube(sharpness * @widest[k] / length[k], @sides[k]))
}

inline fn sum_of(items: [Row]) -> Row {
  var sum = zeros
  for item in items { sum = row(k => sum[k] + item[k]) }
  sum
}

// Every result that's worked out from a NaN is one too, so this hands a lane to the scalar rule.
inline fn only_if(is_in_range: Bool, value: F64) -> F64 {
  if is_in_range { value } else { F64.nan() }
}

// Sets the steps that the coordinates' own sum takes, times `scale`.
inline fn RowRule.set_even_steps(edit self, scale: Row) {
  for edit axis in @axes[..@dimensions] {
    for k in 0..lanes {
      step = scale[k] * axis.half_width[k]
      (axis.outer.below[k], axis.outer.above[k]) = (-outer_offset * step, outer_offset * step)
      (axis.corner.below[k], axis.corner.above[k]) = (-corner_offset * step, corner_offset * step)
    }
  }
}

// Visits the outer steps of each pair of axes.
inline fn RowRule.each_plane(self, visit: fn(Steps, Steps)) {
  axes = @axes[..@dimensions]
  for i, first in axes {
    for second in axes[i + 1..] { visit(first.outer, second.outer) }
  }
}

// Visits the corners four at a time: a sum over the later axes, and the steps of the first two.
inline fn RowRule.each_corner_plane(self, start: Row, visit: fn(Row, Steps, Steps)) {
  later = @axes[2..@dimensions]
  for choices in 0..(1 << later.size) {
    var sum = start
    for i, axis in later {
      if ((choices >> i) & 1) == 0 {
        sum = row(k => sum[k] + axis.corner.below[k])
      } else {
        sum = row(k => sum[k] + axis.corner.above[k])
      }
    }

    visit(sum, @axes[0].corner, @axes[1].corner)
  }
}

inline fn four_points(k: Lane, start: F64, first: Steps, second: Steps) -> (F64, F64, F64, F64) {
  (below, above) = (start + first.below[k], start + first.above[k])
  (
    below + second.below[k],
    below + second.above[k],
    above + second.below[k],
    above + second.above[k],
  )
}

inline fn RowRule.per_corner(self) -> F64 { 1.0 / F64(1 << @dimensions) }

inline fn RowRule.weigh(self, samples: Samples) -> Estimates {
  center = samples.center
  var inner = zeros, outer = zeros, outer_size = zeros
  for axis in @axes[..@dimensions] {
    for k in 0..lanes {
      inner[k] += axis.inner_sum[k]
      outer[k] += axis.outer_sum[k]
      outer_size[k] += axis.outer_sum[k].abs()
    }
  }

  n = F64(@dimensions)
  mean = row(k => {
    sum = (12824.0 - 9120.0 * n + 400.0 * n * n) * center[k]
    on_axes = outer[k].mul_add(1820.0 - 400.0 * n, inner[k].mul_add(2940.0, sum))
    all = samples.corner_mean[k].mul_add(6859.0, samples.plane_sum[k].mul_add(200.0, on_axes))
    only_if(samples.highest[k] <= max_sample, all * (1.0 / 19683.0))
  })

  gap = row(k => {
    sum = (1458.0 - 1900.0 * n + 100.0 * n * n) * center[k]
    on_axes = outer[k].mul_add(265.0 - 100.0 * n, inner[k].mul_add(735.0, sum))
    samples.plane_sum[k].mul_add(50.0, on_axes).mul_add(-1.0 / 1458.0, mean[k]).abs()
  })

  axis = @roughest_axis(center, row(k => 16.0 * F64.epsilon() * outer_size[k]))
  Estimates { mean, gap, lowest: samples.lowest, highest: samples.highest, axis }
}

// The axis with the largest fourth difference, or the widest if no other beats it by `noise`.
inline fn RowRule.roughest_axis(self, center: Row, noise: Row) -> Row {
  var roughest = @widest_axis, to_beat = zeros
  for i, axis in @axes[..@dimensions] {
    for k in 0..lanes {
      own = axis.roughness(k, center[k]) + noise[k]
      to_beat[k] = if roughest[k] == F64(i) { own } else { to_beat[k] }
    }
  }

  for i, axis in @axes[..@dimensions] {
    for k in 0..lanes {
      own = axis.roughness(k, center[k])
      is_rougher = own > to_beat[k]
      roughest[k] = if is_rougher { F64(i) } else { roughest[k] }
      to_beat[k] = if is_rougher { own + noise[k] } else { to_beat[k] }
    }
  }

  roughest
}

// This is the fourth of rule's Differences, multiplied out.
inline fn Axis.roughness(self, k: Lane, center: F64) -> F64 {
  sides = @outer_sum[k].mul_add(-1.0 / bend_ratio, @inner_sum[k])
  center.mul_add((2.0 - 2.0 * bend_ratio) / bend_ratio, sides).abs()
}

inline fn RowRule.allow_for_blind_spots(
  self,
  edit estimates: Estimates,
  peak: Row,
  steep: SteepnessRow,
) {
  if @integrand is :breit_wigner(_, _) {
    for k in 0..lanes {
      least = steep.get(k).least_error() * estimates.highest[k]
      estimates.gap[k] = larger(least, estimates.gap[k])
    }
  }

  if @integrand is :cosine(frequency) {
    for k in 0..lanes {
      is_aliased = frequency.abs() * @widest[k] > pi
      estimates.distrust(k, is_aliased, 1.0 + estimates.mean[k].abs(), @widest_axis[k])
    }
  } else if @integrand is not :log {
    for k in 0..lanes {
      is_unseen =
        (peak[k] > 2.0 * F64(@dimensions) * estimates.highest[k]) | (not steep.get(k).is_seen())
      bound = larger(estimates.mean[k], peak[k] - estimates.mean[k])
      estimates.distrust(k, is_unseen, bound, @widest_axis[k])
    }
  }
}

inline fn Estimates.distrust(edit self, k: Lane, is_blind: Bool, gap: F64, axis: F64) {
  @gap[k] = if is_blind { gap } else { @gap[k] }
  @axis[k] = if is_blind { axis } else { @axis[k] }
}
