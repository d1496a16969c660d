// Functions that are one over a polynomial. A division takes as long as thirty multiplications, so
// their samples are added up as fractions, with one division for many of them.
part of row_rule

// Denominators are scaled so that the center's is about 1. While the others are within this factor
// of that, a double holds the product of fours_per_division times four of them.
const max_denominator = 1e7
const fours_per_division = 10

type FractionSum {
  whole: Row = zeros,
  numerator: Row = zeros,
  denominator: Row = ones,
  fours: Int = 0,
}

// Adds 1/a + 1/b + 1/c + 1/d in each lane.
inline fn FractionSum.add_four(edit self, denominators: fn(Lane) -> (F64, F64, F64, F64)) {
  if @fours == fours_per_division { self = FractionSum { whole: @total() } }
  @fours += 1
  for k in 0..lanes {
    (a, b, c, d) = denominators(k)
    (ab, cd) = (a * b, c * d)
    (top, bottom) = ((a + b).mul_add(cd, (c + d) * ab), ab * cd)
    @numerator[k] = @numerator[k].mul_add(bottom, top * @denominator[k])
    @denominator[k] *= bottom
  }
}

inline fn FractionSum.total(self) -> Row { row(k => @whole[k] + @numerator[k] / @denominator[k]) }

// Sets the sums from the denominators of the axis's two inner samples, and then its outer ones.
inline fn Axis.set_sums(edit self, scale: Row, denominators: fn(Lane) -> (F64, F64, F64, F64)) {
  for k in 0..lanes {
    (a, b, c, d) = denominators(k)
    (ab, cd) = (a * b, c * d)
    common = scale[k] / (ab * cd)
    @inner_sum[k] = (a + b) * cd * common
    @outer_sum[k] = (c + d) * ab * common
  }
}

// Rows know a box's edges only to within rounding. That matters beside a peak that's as narrow, so
// the least denominator in the box has to be large beside it, once both are in the same unit.
inline fn RowRule.resolves(self, least_in_box: F64, per_unit: F64) -> Bool {
  square(per_unit * @resolution) <= least_in_box
}

// Working from the center's denominator loses digits in one that's much smaller.
const max_lorentzian_rise = 8.0

inline fn RowRule.sample_lorentzian(edit self, middles: [Row], place: F64, width: F64) -> Samples {
  distances = @distances(middles, place, width)
  per_width = 1.0 / width
  center = row(k => {
    middle = 1.0 + distances.center[k]
    is_in_range = (middle <= max_lorentzian_rise * (1.0 + distances.nearest[k]))
      & (distances.furthest[k] <= smaller(0.5 * max_denominator * middle, 1e200))
      & @resolves(1.0 + distances.box[k], per_width)
    only_if(is_in_range, 1.0 / middle)
  })

  // Each step is what moving along one axis adds to the scaled denominator.
  for i, edit axis in @axes[..@dimensions] {
    middle = middles[i]
    step = row(k => per_width * axis.half_width[k])
    slope = row(k => 2.0 * per_width * (middle[k] - place) * step[k] * center[k])
    bend = row(k => square(step[k]) * center[k])
    axis.outer.set_along_parabola(outer_offset, slope, bend)
    axis.corner.set_along_parabola(corner_offset, slope, bend)
    axis.set_sums(center, k => {
      (inner, outer) =
        (bend[k].mul_add(square(inner_offset), 1.0), bend[k].mul_add(square(outer_offset), 1.0))
      (
        slope[k].mul_add(-inner_offset, inner),
        slope[k].mul_add(inner_offset, inner),
        slope[k].mul_add(-outer_offset, outer),
        slope[k].mul_add(outer_offset, outer),
      )
    })
  }

  var planes = FractionSum {}, corners = FractionSum {}
  @each_plane((first, second) => planes.add_four(k => four_points(k, 1.0, first, second)))
  @each_corner_plane(ones, (start, first, second) => {
    corners.add_four(k => four_points(k, start[k], first, second))
  })

  (plane_sum, corner_sum, per_corner) = (planes.total(), corners.total(), @per_corner())
  Samples {
    center,
    plane_sum: row(k => center[k] * plane_sum[k]),
    corner_mean: row(k => center[k] * per_corner * corner_sum[k]),
    lowest: row(k => 1.0 / (1.0 + distances.furthest[k])),
    highest: row(k => 1.0 / (1.0 + distances.nearest[k])),
    peak: row(k => 1.0 / (1.0 + distances.box[k])),
  }
}

inline fn Steps.set_along_parabola(edit self, offset: F64, slope: Row, bend: Row) {
  for k in 0..lanes {
    rise = square(offset) * bend[k]
    @below[k] = slope[k].mul_add(-offset, rise)
    @above[k] = slope[k].mul_add(offset, rise)
  }
}

inline fn RowRule.sample_breit_wigner(edit self, sum: Row, mass: F64, width: F64) -> Samples {
  // Lengths are in units that put the center's denominator between 1 and 2.
  spread = mass * width
  per_unit = row(k => {
    unit = larger((sum[k] - square(mass)).abs(), spread)
    only_if((1e-100 <= spread) & (unit <= 1e100), 1.0 / unit)
  })

  start = row(k => per_unit[k] * (sum[k] - square(mass)).abs())
  floor = row(k => square(per_unit[k] * spread))
  scale = row(k => square(per_unit[k]))
  middle = row(k => start[k].mul_add(start[k], floor[k]))

  var least = copy middle
  @set_even_steps(per_unit)
  for edit axis in @axes[..@dimensions] {
    step = row(k => per_unit[k] * axis.half_width[k])
    axis.set_sums(scale, k => {
      (inner, outer) = (inner_offset * step[k], outer_offset * step[k])
      points = (start[k] - inner, start[k] + inner, start[k] - outer, start[k] + outer)
      resonances(points, floor[k], edit least[k])
    })
  }

  var planes = FractionSum {}, corners = FractionSum {}
  @each_plane((first, second) => {
    planes.add_four(
      k => resonances(four_points(k, start[k], first, second), floor[k], edit least[k])
    )
  })

  @each_corner_plane(start, (from, first, second) => {
    corners.add_four(
      k => resonances(four_points(k, from[k], first, second), floor[k], edit least[k])
    )
  })

  most = row(k => square(per_unit[k].mul_add(@rule_reach[k], start[k])) + floor[k])
  least_in_box = row(k => square(larger(start[k] - per_unit[k] * @box_reach[k], 0.0)) + floor[k])
  center = row(k => {
    is_in_range = (1.0 / max_denominator <= least[k])
      & (most[k] <= max_denominator)
      & @resolves(least_in_box[k], per_unit[k])
    only_if(is_in_range, scale[k] / middle[k])
  })

  (plane_sum, corner_sum, per_corner) = (planes.total(), corners.total(), @per_corner())
  Samples {
    center,
    plane_sum: row(k => scale[k] * plane_sum[k]),
    corner_mean: row(k => scale[k] * per_corner * corner_sum[k]),
    lowest: row(k => scale[k] / most[k]),
    highest: row(k => scale[k] / least[k]),
    peak: row(k => scale[k] / least_in_box[k]),
  }
}

// The denominators at these distances from the resonance. It keeps track of the least.
inline fn resonances(
  at: (F64, F64, F64, F64),
  floor: F64,
  edit least: F64,
) -> (F64, F64, F64, F64) {
  (a, b) = (at.0.mul_add(at.0, floor), at.1.mul_add(at.1, floor))
  (c, d) = (at.2.mul_add(at.2, floor), at.3.mul_add(at.3, floor))
  least = smaller(least, smaller(smaller(a, b), smaller(c, d)))
  (a, b, c, d)
}
