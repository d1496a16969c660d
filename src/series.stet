// Power series, which are added up for a whole row at once. A region is small by the time that it's
// halved in a row, so a few terms usually give every digit.
import ./rows { Row, row }

const max_terms = 48

// A term is left out if it's this small, beside a sum of about 1.
const negligible = F64.epsilon() / 16.0

pub type Series { coefficients: [F64; max_terms] }

// The series whose first coefficient is `first`, where `ratio(i)` leads from number i to the next.
fn Series.of(first: F64, ratio: fn(F64) -> F64) -> Series {
  var coefficients = [first; max_terms]
  for i in 1..max_terms { coefficients[i] = coefficients[i - 1] * ratio(F64(i - 1)) }
  Series { coefficients }
}

// The series for cosh(y) in x = y², which has enough terms for an x up to max_cosh_x.
pub const cosh = cosh_series()
pub const max_cosh_x = 400.0

fn cosh_series() -> Series {
  Series.of(1.0, i => 1.0 / ((2.0 * i + 1.0) * (2.0 * i + 2.0)))
}

// The leading coefficients that matter for any x from 0 to `largest_x`.
pub inline fn Series.up_to(self, largest_x: F64) -> [F64] {
  var count = 1, power = largest_x
  while @coefficients[count].abs() * power > negligible {
    count += 1
    power *= largest_x
  }

  @coefficients[..count]
}

pub inline fn evaluate(coefficients: [F64], x: Row) -> Row {
  last = coefficients.size - 1
  var sum = row(_ => coefficients[last])
  for coefficient in reverse coefficients[..last] {
    sum = row(k => sum[k].mul_add(x[k], coefficient))
  }

  sum
}
