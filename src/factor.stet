// A term's function is a product of factors. Each is a built-in function of some of the term's
// axes.
import ./integrand { Integrand }

pub const max_factors = 8

// A set of axes, which are numbered from 0 here.
pub data Axes { bits: u32 = 0 }

pub fn Axes.first(count: Size) -> Axes { Axes { bits: (u32(1) << count) - 1 } }

pub fn Axes.has(self, axis: Size) -> Bool { ((@bits >> axis) & 1) == 1 }

// The axes whose items pass the test.
pub fn Axes.matching<T>(items: [T], is_wanted: fn(T) -> Bool) -> Axes {
  var axes = Axes {}
  for axis, item in items {
    if is_wanted(item) { axes = axes.with_axis(axis) }
  }

  axes
}

pub fn Axes.with_axis(self, axis: Size) -> Axes { Axes { bits: @bits | (u32(1) << axis) } }

pub fn Axes.union(self, other: Axes) -> Axes { Axes { bits: @bits | other.bits } }

pub fn Axes.is_within(self, other: Axes) -> Bool { (@bits & ~other.bits) == 0 }

// The items that belong to these axes.
pub fn Axes.pick<T: Copy>(self, items: [T]) -> List<T> {
  var picked = List<T>()
  for axis, item in items {
    if @has(axis) { picked.push(item) }
  }

  picked
}

pub fn Axes.size(self) -> Size { @bits.count_ones() }

pub data Factor { integrand: Integrand, axes: Axes }
pub type Factors = List<Factor> where 1 <= it.size <= max_factors

// Whether it's a power that's infinite somewhere in a box that starts from 0 on these axes.
pub fn Factor.has_pole(self, from_zero: Axes) -> Bool {
  @integrand is :power(exponent) and exponent < 0.0 and @axes.is_within(from_zero)
}

// The axes of all the factors that have a pole.
pub fn pole_axes(factors: [Factor], from_zero: Axes) -> Axes {
  var axes = Axes {}
  for factor in factors {
    if factor.has_pole(from_zero) { axes = axes.union(factor.axes) }
  }

  axes
}
