// Powers and logarithms, whose samples are found from the center's by a series. The rule's points
// come in pairs, one on each side of the center, so the series' odd terms cancel.
part of row_rule

inline fn RowRule.sample_power(edit self, sum: Row, exponent: F64, steep: SteepnessRow) -> Samples {
  // The peak is at a corner, and this bounds the logarithm of its ratio to the highest sample. A
  // box that could hide it is left to the scalar rule, which knows how to bound a singularity.
  slack = F64(2 * @dimensions).ln() * 0.999
  center = row(k => {
    nearest = if exponent < 0.0 { sum[k] - @box_reach[k] } else { sum[k] }
    is_seen = exponent.abs() * (@box_reach[k] - @rule_reach[k]) <= slack * nearest
    only_if(is_seen & steep.get(k).is_seen(), rows.pow(sum[k], exponent))
  })

  @expand(sum, center, center, exponent)
}

inline fn RowRule.sample_log(edit self, sum: Row) -> Samples {
  @expand(sum, row(k => rows.ln(sum[k])), ones, 0.0)
}

// Each sample is the center's, plus `scale` times the change that the series gives.
inline fn RowRule.expand(edit self, sum: Row, middle: Row, scale: Row, exponent: F64) -> Samples {
  (stretch, max_step) = (series.stretch(exponent), series.max_step(exponent))
  per_sum = row(k => stretch / sum[k])
  var center = zeros, reach = zeros
  for k in 0..lanes {
    step = per_sum[k] * @rule_reach[k]
    is_in_range = (step <= max_step) & (1e-290 <= sum[k]) & (sum[k] <= 1e290)
    center[k] = only_if(is_in_range, middle[k])
    reach[k] = if is_in_range { step } else { 0.0 }
  }

  @set_even_steps(per_sum)
  largest_x = square(largest(reach))
  terms = @taylor.even.up_to(largest_x)
  for edit axis in @axes[..@dimensions] {
    x = row(k => square(per_sum[k] * axis.half_width[k]))
    inner = series.evaluate(zeros, terms, row(k => square(inner_offset) * x[k]))
    outer = series.evaluate(zeros, terms, row(k => square(outer_offset) * x[k]))
    axis.inner_sum = row(k => 2.0 * scale[k].mul_add(inner[k], center[k]))
    axis.outer_sum = row(k => 2.0 * scale[k].mul_add(outer[k], center[k]))
  }

  // Each visit has four points. These add up two of them, and the other two are their opposites.
  var planes = zeros, corners = zeros
  @each_plane((first, second) => planes = add_two(planes, terms, zeros, first, second))
  @each_corner_plane(zeros, (start, first, second) => {
    corners = add_two(corners, terms, start, first, second)
  })

  x = row(k => square(reach[k]))
  even = series.evaluate(zeros, terms, x)
  odd = series.evaluate(row(_ => @taylor.slope), @taylor.odd.up_to(largest_x), x)
  (plane_pairs, per_corner) = (F64(@dimensions * (@dimensions - 1)), @per_corner())
  Samples {
    center,
    plane_sum: row(k => 2.0 * scale[k].mul_add(planes[k], plane_pairs * center[k])),
    corner_mean: row(k => scale[k].mul_add(2.0 * per_corner * corners[k], center[k])),
    lowest: row(k => scale[k].mul_add(even[k] - reach[k] * odd[k].abs(), center[k])),
    highest: row(k => scale[k].mul_add(even[k] + reach[k] * odd[k].abs(), center[k])),
    peak: zeros,
  }
}

inline fn add_two(sum: Row, terms: [F64], start: Row, first: Steps, second: Steps) -> Row {
  one = series.evaluate(sum, terms, row(k => square(start[k] + second.above[k] + first.below[k])))
  series.evaluate(one, terms, row(k => square(start[k] + second.above[k] + first.above[k])))
}
