// Power series, which are added up for a whole row at once. A region is small by the time that it's
// halved in a row, so a few terms usually give every digit.
import ./rows { Row, row }

const max_terms = 48

// A term is left out if it's this small, beside a sum of about 1.
const negligible = F64.epsilon() / 4.0

// The coefficients of x, x², x³ and so on. The constant is given when it's evaluated.
pub type Series { coefficients: [F64; max_terms] = [0.0; max_terms] }

// The series for cosh(y) - 1 in x = y², which has enough terms for an x up to max_cosh_x.
pub const cosh = Taylor.of(1.0, n => 1.0 / (n + 1.0)).even
pub const max_cosh_x = 400.0

// How a function changes over a step of y: by even(y²) + y (slope + odd(y²)).
pub data Taylor { slope: F64 = 0.0, even: Series = Series {}, odd: Series = Series {} }

// `ratio(n)` leads from the coefficient of y^n to the next.
fn Taylor.of(slope: F64, ratio: fn(F64) -> F64) -> Taylor {
  var taylor = Taylor { slope }, coefficient = slope
  for i in 0..max_terms {
    coefficient *= ratio(F64(2 * i + 1))
    taylor.even.coefficients[i] = coefficient
    coefficient *= ratio(F64(2 * i + 2))
    taylor.odd.coefficients[i] = coefficient
  }

  taylor
}

// For ln(1 + y), with a y up to max_step(0).
pub const log = Taylor.of(1.0, n => -n / (n + 1.0))

// For (1 + y / stretch(exponent))^exponent, with a y up to max_step(exponent).
pub fn power(exponent: F64) -> Taylor {
  shrink = 1.0 / stretch(exponent)
  Taylor.of(exponent * shrink, n => (exponent - n) * shrink / (n + 1.0))
}

// This keeps a large exponent's coefficients from overflowing.
pub fn stretch(exponent: F64) -> F64 { max(exponent.abs(), 1.0) }

pub fn max_step(exponent: F64) -> F64 { min(0.5 * stretch(exponent), 4.0) }

// The leading coefficients that matter for any x from 0 to `largest_x`.
pub inline fn Series.up_to(self, largest_x: F64) -> [F64] {
  var count = 1, x_power = largest_x * largest_x
  while @coefficients[count].abs() * x_power > negligible {
    count += 1
    x_power *= largest_x
  }

  @coefficients[..count]
}

pub inline fn evaluate(constant: Row, coefficients: [F64], x: Row) -> Row {
  last = coefficients.size - 1
  var sum = row(_ => coefficients[last])
  for coefficient in reverse coefficients[..last] {
    sum = row(k => sum[k].mul_add(x[k], coefficient))
  }

  row(k => sum[k].mul_add(x[k], constant[k]))
}
