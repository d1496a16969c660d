// A term's function is a product of factors. Each is a built-in function of some of the term's
// axes.
import ./integrand { Integrand }

pub const max_factors = 8

// A set of axes, which are numbered from 0 here.
pub data Axes { bits: u32 = 0 }

pub fn Axes.first(count: Size) -> Axes { Axes { bits: (u32(1) << count) - 1 } }

pub fn Axes.has(self, axis: Size) -> Bool { ((@bits >> axis) & 1) == 1 }

// The axes whose items pass the test.
pub fn Axes.matching<T>(items: [T], is_wanted: fn(T) -> Bool) -> Axes {
  var axes = Axes {}
  for axis, item in items {
    if is_wanted(item) { axes = axes.with_axis(axis) }
  }

  axes
}

pub fn Axes.with_axis(self, axis: Size) -> Axes { Axes { bits: @bits | (u32(1) << axis) } }

pub fn Axes.union(self, other: Axes) -> Axes { Axes { bits: @bits | other.bits } }

pub fn Axes.is_within(self, other: Axes) -> Bool { (@bits & ~other.bits) == 0 }

pub fn Axes.size(self) -> Size { @bits.count_ones() }

pub data Factor { integrand: Integrand, axes: Axes }
pub type Factors = List<Factor> where 1 <= it.size <= max_factors
