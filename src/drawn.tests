// Draws terms from all that the input allows, for tests that compare rows with the scalar code.
import math
import random { Rng }
import ./factor { Axes, Factor }
import ./geometry { Side }
import ./integrand { Integrand, Positive }
import ./rule { Estimate }
import ./term { Bounds, Domain, Term }

// A function that changes over distances of about `length`. Any peak is from 0 to 1, or its mass
// is about 1.
pub fn integrand(edit rng: Rng, length: F64) -> Integrand {
  size = positive(length * (1.0 + rng.float()))
  sign = if rng.chance(0.5) { 1.0 } else { -1.0 }
  match rng.below(7) {
    0 => :gaussian(rng.float(), size)
    1 => :exponential(sign / size)
    2 => :lorentzian(rng.float(), size)
    3 => :breit_wigner(positive(0.5 + rng.float()), size)
    4 => :power(sign * (rng.float() + 0.1 / size))
    5 => :log
    else => :cosine(sign / size)
  }
}

// A term of any scale, whose bounds may be below 0, on both sides of it, or far from it beside
// their widths. Its function's features are from a tenth of those widths to ten times them.
pub fn term(edit rng: Rng, dimensions: Size) -> Term {
  unit = if rng.chance(0.5) { 1.0 } else { between_powers(edit rng, -12.0, 12.0) }
  place = if rng.chance(0.5) { 0.0 } else { signed(edit rng, unit, 0.0, 8.0) }
  bounds = List.filled_by(dimensions, _ => {
    low = place + unit * (2.0 * rng.float() - 1.5)
    Bounds { low, high: low + unit * between_powers(edit rng, -1.0, 0.3) }
  })

  center = place + unit * (rng.float() - 0.5)
  length = positive(unit * between_powers(edit rng, -1.0, 1.0))
  reach = math.sum_of(bounds, side => max(side.low.abs(), side.high.abs()))
  strongest = if dimensions == 1 { -0.9 } else { -1.9 }  // The input refuses a power that diverges.
  function: Integrand = match rng.below(7) {
    0 => :gaussian(center, positive(length * F64(dimensions).sqrt()))
    1 => :lorentzian(center, length)
    2 => {
      mass = positive((F64(dimensions) * center.abs() + unit).sqrt())
      :breit_wigner(mass, positive(length / mass))
    }
    3 => :exponential(signed(edit rng, min(1.0 / length, 300.0 / reach), -1.0, 0.0))
    4 => :cosine(signed(edit rng, 1.0 / length, 0.0, 0.5))
    5 => :power(if rng.chance(0.5) { strongest * rng.float() } else { 5.0 * rng.float() })
    else => :log
  }

  allowed = if function is :power(_) | :log { bounds.map(side => above_zero(side)) } else { bounds }
  domain = Domain.of(allowed) else panic("the input allows this many dimensions")
  weight = signed(edit rng, unit.powi(-dimensions), -3.0, 3.0)
  only = Factor { integrand: function, axes: Axes.first(dimensions) }
  Term { line: 1, name: "drawn", weight, factors: [only], domain }
}

fn above_zero(side: Bounds) -> Bounds {
  if side.high <= 0.0 { return Bounds { low: -side.high, high: -side.low } }
  Bounds { low: max(side.low, 0.0), high: side.high }
}

// A number from 10^low to 10^high, which is as likely to be in one decade as in another.
pub fn between_powers(edit rng: Rng, low: F64, high: F64) -> F64 {
  F64(10.0).pow(low + (high - low) * rng.float())
}

// The unit times a power of ten from `low` to `high`, with either sign.
fn signed(edit rng: Rng, unit: F64, low: F64, high: F64) -> F64 {
  size = unit * between_powers(edit rng, low, high)
  if rng.chance(0.5) { size } else { -size }
}

fn positive(number: F64) -> Positive { Positive.of(number) else panic("it's above 0") }

// How far rounding may move the scalar rule's results. Each sample is a few ulps off, and is taken
// in a slightly wrong place. The sizes of the weights add up to less than 4 for each dimension.
// If the box was found from a domain's lower corner, `corner` is the sum of that one's sizes.
pub fn scalar_rounding(
  function: Integrand,
  box: [Side],
  scalar: Estimate,
  corner: F64 = 0.0,
) -> F64 {
  size = max(scalar.lowest.abs(), scalar.highest.abs())
  width = math.sum_of(box, side => side.half_width)
  slope = match function {
    :cosine(frequency) => frequency.abs()
    :log => (scalar.highest - scalar.lowest) / width
    else => size * (scalar.highest.ln() - scalar.lowest.ln()) / width
  }

  // A place is rounded again as the peak's is taken from it.
  peak_place = match function {
    :gaussian(center, _) | :lorentzian(center, _) => center.abs()
    :breit_wigner(mass, _) => mass * mass
    else => 0.0
  }

  reach = corner + math.sum_of(box, side => side.middle.abs() + side.half_width + peak_place)
  4.0 * F64(box.size) * F64.epsilon() * (4.0 * size + slope * reach)
}
