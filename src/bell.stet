// Gaussians and exponentials multiply into one bell, whose logarithm is a parabola along each axis.
// Their slopes can cancel, so taken together they may be far gentler and lower than one by one.
import ./factor { Factor }
import ./geometry { Side }

// A share of the addends that covers all the rounding in a parabola.
const rounding = 16.0 * F64.epsilon()

// height + slope t - bend t² / 2, as t runs from -1 to 1 across a side.
pub type Parabola {
  height: F64 = 0.0,
  slope: F64 = 0.0,
  bend: F64 = 0.0,
  addends: F64 = 0.0,  // The total size of what was added up to give those.
}

pub fn is_part(factor: Factor) -> Bool { factor.integrand is :gaussian(_, _) | :exponential(_) }

pub fn Parabola.of(factors: [Factor], axis: Size, side: Side) -> Parabola {
  var sum = Parabola {}
  for factor in factors {
    if not factor.axes.has(axis) { continue }
    if factor.integrand is :gaussian(center, width) {
      (offset, reach) = ((side.middle - center) / width, side.half_width / width)
      sum.add(-0.5 * offset * offset, -offset * reach, reach * reach)
    } else if factor.integrand is :exponential(rate) {
      sum.add(rate * side.middle, rate * side.half_width, 0.0)
    }
  }

  sum
}

fn Parabola.add(edit self, height: F64, slope: F64, bend: F64) {
  @height += height
  @slope += slope
  @bend += bend
  @addends += height.abs() + slope.abs() + bend
}

// It's infinite if doubles can't hold it.
pub fn Parabola.steepness(self) -> F64 {
  squared = @slope * @slope + @bend
  if squared.is_nan() { F64.infinity() } else { squared.sqrt() }
}

// At least its highest value on the side, or else NaN.
pub fn Parabola.top(self) -> F64 {
  rise = if @slope.abs() < @bend {
    @slope * (@slope / @bend) / 2.0
  } else {
    @slope.abs() - @bend / 2.0
  }

  @height + rise + rounding * @addends
}
