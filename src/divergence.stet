// Whether a product's integral is finite. Only powers can make it infinite, and only in a corner,
// where some axes go to 0 together.
import math
import ./factor { Axes, Factor, Factors }

// Exponents are written in decimal, so a sum of several can miss a whole number by rounding.
const slack_of_sum = 1e-12

data Corner {
  axes: Axes,
  powers: Size,  // How many powers use no other axes.
  degree: F64,   // Within r of the corner, the integral goes as r^degree.
}

pub fn diverges(factors: Factors, from_zero: Axes) -> Bool {
  corners(factors, from_zero).any(corner => {
    corner.degree <= if corner.powers > 1 { slack_of_sum } else { 0.0 }
  })
}

// The least degree for each axis of any corner, up to 1. It's above 0 if the product converges.
pub fn margin(factors: Factors, from_zero: Axes) -> F64 {
  var least = 1.0
  for corner in corners(factors, from_zero) {
    least = min(least, corner.degree / F64(corner.axes.size()))
  }

  least
}

// An axis that none of a corner's powers uses only raises its degree. So the corners that matter
// are the unions of the powers' axes, and there are at most 255 of those.
fn corners(factors: Factors, from_zero: Axes) -> List<Corner> {
  var unions = List<Axes>()
  for factor in factors {
    if factor.integrand is :power(_) and factor.axes.is_within(from_zero) {
      for i in 0..unions.size { unions.push_unique(unions[i].union(factor.axes)) }
      unions.push_unique(factor.axes)
    }
  }

  unions.map(axes => Corner.of(factors, axes))
}

fn Corner.of(factors: [Factor], axes: Axes) -> Corner {
  var addends: List<F64> = [F64(axes.size())]
  for factor in factors {
    if factor.integrand is :power(exponent) and factor.axes.is_within(axes) {
      addends.push(exponent)
    }
  }

  // The sum is exact, so the factors' order can't change it.
  Corner { axes, powers: addends.size - 1, degree: math.exact_sum(addends) }
}
