// A term's function is a product of factors. Each is a built-in function of some of the term's
// axes.
import ./integrand { Integrand }

pub const max_factors = 8

// A set of axes, which are numbered from 0 here.
pub data Axes { bits: u32 = 0 }

pub fn Axes.first(count: Size) -> Axes { Axes { bits: (u32(1) << count) - 1 } }

pub fn Axes.has(self, axis: Size) -> Bool { ((@bits >> axis) & 1) == 1 }

pub data Factor { integrand: Integrand, axes: Axes }
pub type Factors = List<Factor> where 1 <= it.size <= max_factors
