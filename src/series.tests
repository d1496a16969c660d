import ./floats { square }
import ./rows { lanes, ones, zeros }

// Evaluates the series at steps from -reach to reach.
fn is_accurate(taylor: Taylor, reach: F64, change: fn(F64) -> F64, ulps: F64) -> Bool {
  y = row(k => reach * (2.0 * F64(k) / F64(lanes - 1) - 1.0))
  x = row(k => square(y[k]))
  even = evaluate(zeros, taylor.even.up_to(square(reach)), x)
  odd = evaluate(row(_ => taylor.slope), taylor.odd.up_to(square(reach)), x)
  tolerance = ulps * F64.epsilon() * (1.0 + change(reach).abs() + change(-reach).abs())
  List
    .filled_by(lanes, k => (even[k] + y[k] * odd[k]).is_near(change(y[k]), tolerance))
    .all(it => it)
}

test "the terms that are kept give every digit of cosh" {
  largest_x = each(0.0, 1e-12, 0.01, 1.0, 30.0, max_cosh_x)
  x = row(k => largest_x * F64(k + 1) / F64(lanes))
  for k, sum in evaluate(ones, cosh.up_to(largest_x), x) {
    y = x[k].sqrt()
    expect sum.is_near(y.cosh(), (2.0 + y) * F64.epsilon() * sum)
  }
}

test "the terms that are kept give every digit of a logarithm" {
  expect is_accurate(log, each(1e-6, 0.1, 1.0) * max_step(0.0), y => y.log1p(), 1.0)
}

test "the terms that are kept give every digit of any power" {
  exponent = each(-1e9, -30.0, -8.0, -7.9, -2.0, -0.5, 0.0, 1e-9, 1.0, 2.000001, 8.5, 1e9)
  reach = each(1e-6, 0.1, 1.0) * max_step(exponent)
  change_ulps = 2.0 + 2.0 * reach
  expect is_accurate(
    power(exponent),
    reach,
    y => (exponent * (y / stretch(exponent)).log1p()).expm1(),
    change_ulps,
  )
}
