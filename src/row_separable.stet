// Functions that separate by axis: exponentials, cosines and Gaussians. The rule's points come in
// pairs, one on each side of the middle, and a step each way along an axis multiplies their mean by
// a ratio that the other axes don't change. So the rule's sums need only those ratios.
part of row_rule

// Sums up the samples, given each axis's mean ratios.
inline fn RowRule.multiply_out(
  edit self,
  center: Row,
  lowest: Row,
  highest: Row,
  peak: Row,
  ratios_of: fn(Axis, Size) -> ByOffset,
) -> Samples {
  var earlier = zeros, planes = zeros, corners = center
  for i, edit axis in @axes[..@dimensions] {
    ratios = ratios_of(axis, i)
    for k in 0..lanes {
      axis.inner_sum[k] = 2.0 * center[k] * ratios.inner[k]
      axis.outer_sum[k] = 2.0 * center[k] * ratios.outer[k]
      planes[k] = earlier[k].mul_add(ratios.outer[k], planes[k])
      earlier[k] += ratios.outer[k]
      corners[k] *= ratios.corner[k]
    }
  }

  plane_sum = row(k => 4.0 * center[k] * planes[k])
  Samples { center, plane_sum, corner_mean: corners, lowest, highest, peak }
}

// The mean of exp(K d) and exp(-K d) is cosh(K d).
inline fn RowRule.prepare_exponential(edit self, rate: F64) {
  longest = largest(row(k => square(rate * @widest[k])))
  @set_cosh_ratios(smaller(longest, series.max_cosh_x), rate, 1.0)
}

// With a sign of -1, the ratios are cosines.
inline fn RowRule.set_cosh_ratios(edit self, largest_x: F64, rate: F64, sign: F64) {
  terms = series.cosh.up_to(largest_x)
  for edit axis in @axes[..@dimensions] {
    x = row(k => square(rate * axis.half_width[k]))
    axis.ratios.set(offset => series.evaluate(ones, terms, row(k => sign * square(offset) * x[k])))
  }
}

inline fn RowRule.sample_exponential(edit self, sum: Row, rate: F64) -> Samples {
  slope = rate.abs()
  center = row(k => {
    is_in_range = (square(rate * @widest[k]) <= series.max_cosh_x)
      & (slope * (sum[k].abs() + @box_reach[k]) <= rows.max_exponent)
    only_if(is_in_range, rows.exp(rate * sum[k]))
  })

  lowest = row(k => rows.exp(rate * sum[k] - slope * @rule_reach[k]))
  highest = row(k => rows.exp(rate * sum[k] + slope * @rule_reach[k]))
  peak = row(k => rows.exp(rate * sum[k] + slope * @box_reach[k]))
  @multiply_out(center, lowest, highest, peak, (axis, _) => axis.ratios)
}

// The mean of cos(a + K d) and cos(a - K d) is cos(a) cos(K d).
inline fn RowRule.prepare_cosine(edit self, frequency: F64) {
  // The series is quicker, but for a larger angle its terms would cancel.
  longest = largest(row(k => square(frequency * @widest[k])))
  if longest <= 1.0 { return @set_cosh_ratios(longest, frequency, -1.0) }
  for edit axis in @axes[..@dimensions] {
    axis.ratios.set(offset => {
      row(k => rows.cos(rows.fold_angle(frequency * offset * axis.half_width[k])))
    })
  }
}

inline fn RowRule.sample_cosine(edit self, sum: Row, frequency: F64) -> Samples {
  speed = frequency.abs()
  angle = row(k => rows.fold_angle(frequency * sum[k]))
  center = row(k => {
    only_if(speed * (sum[k].abs() + @box_reach[k]) <= rows.max_angle, rows.cos(angle[k]))
  })

  // A crest between the samples counts as one of them. That adds only to the estimate of rounding.
  lowest = row(k => rows.cos(smaller(angle[k] + speed * @rule_reach[k], pi)))
  highest = row(k => rows.cos(larger(angle[k] - speed * @rule_reach[k], 0.0)))
  @multiply_out(center, lowest, highest, zeros, (axis, _) => axis.ratios)
}

// In widths from the peak, a step of d each way from z has a mean ratio of exp(-d²/2) cosh(z d).
inline fn RowRule.prepare_gaussian(edit self, width: F64) {
  per_width = 1.0 / width
  for edit axis in @axes[..@dimensions] {
    step = row(k => square(per_width * axis.half_width[k]))
    axis.ratios.set(offset => row(k => rows.exp(-0.5 * square(offset) * step[k])))
  }
}

inline fn RowRule.sample_gaussian(edit self, middles: [Row], place: F64, width: F64) -> Samples {
  distances = @distances(middles, place, width)
  per_width = 1.0 / width

  var longest = zeros
  for i, middle in middles {
    half_width = @axes[i].half_width
    longest = row(k => larger(longest[k], cosh_x(middle[k] - place, half_width[k], per_width)))
  }

  center = row(k => {
    is_in_range = (longest[k] <= series.max_cosh_x) & (distances.furthest[k] <= rows.max_exponent)
    only_if(is_in_range, rows.exp(-0.5 * distances.center[k]))
  })

  lowest = row(k => rows.exp(-0.5 * distances.furthest[k]))
  highest = row(k => rows.exp(-0.5 * distances.nearest[k]))
  peak = row(k => rows.exp(-0.5 * distances.box[k]))
  terms = series.cosh.up_to(smaller(largest(longest), series.max_cosh_x))
  @multiply_out(center, lowest, highest, peak, (axis, i) => {
    x = row(k => cosh_x(middles[i][k] - place, axis.half_width[k], per_width))
    ByOffset {
      inner: times_cosh(axis.ratios.inner, terms, x, inner_offset),
      outer: times_cosh(axis.ratios.outer, terms, x, outer_offset),
      corner: times_cosh(axis.ratios.corner, terms, x, corner_offset),
    }
  })
}

inline fn times_cosh(ratio: Row, terms: [F64], x: Row, offset: F64) -> Row {
  cosh = series.evaluate(ones, terms, row(k => square(offset) * x[k]))
  row(k => ratio[k] * cosh[k])
}

inline fn cosh_x(distance: F64, half_width: F64, per_width: F64) -> F64 {
  square((per_width * distance) * (per_width * half_width))
}

// Squared distances from a peak, in its widths.
data Distances {
  center: Row,
  nearest: Row,   // Of any sample.
  furthest: Row,  // Of any sample.
  box: Row,       // Of the nearest point in the box.
}

inline fn RowRule.distances(self, middles: [Row], place: F64, width: F64) -> Distances {
  // The points on the axes and planes are found by how much they change the center's distance.
  per_width = 1.0 / width
  var center = zeros, box = zeros, near_corner = zeros, far_corner = zeros
  var nearest = zeros, furthest = zeros, nearest_outer = zeros, furthest_outer = zeros
  for i, middle in middles {
    half_width = @axes[i].half_width
    for k in 0..lanes {
      (z, step) = (per_width * (middle[k] - place).abs(), per_width * half_width[k])
      (inner, outer) = (inner_offset * step, outer_offset * step)
      (inward, outward) = (outer * z.mul_add(-2.0, outer), outer * z.mul_add(2.0, outer))
      center[k] += square(z)
      box[k] += square(larger(z - step, 0.0))
      near_corner[k] += square(step.mul_add(-corner_offset, z))
      far_corner[k] += square(step.mul_add(corner_offset, z))
      on_axis = inner * z.mul_add(-2.0, inner)
      nearest[k] = smaller(nearest[k], smaller(on_axis, inward + nearest_outer[k]))
      furthest[k] = larger(furthest[k], outward + furthest_outer[k])
      nearest_outer[k] = smaller(nearest_outer[k], inward)
      furthest_outer[k] = larger(furthest_outer[k], outward)
    }
  }

  Distances {
    center,
    nearest: row(k => smaller(center[k] + nearest[k], near_corner[k])),
    furthest: row(k => larger(center[k] + furthest[k], far_corner[k])),
    box,
  }
}
