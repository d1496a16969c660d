fn is_value(integrand: Integrand, point: [F64], expected: F64) -> Bool {
  var sums = [0.0]
  for x in point { sums[0] += integrand.part(x) }
  integrand.shape(edit sums)
  sums[0].is_near(expected, 1e-15)
}

test "each function has its documented value" {
  expect is_value(:gaussian(1.0, 5.0), [4.0, 5.0], 0.6065306597126334)
  expect is_value(:lorentzian(1.0, 2.5), [4.0, 5.0], 0.2)
  expect is_value(:breit_wigner(2.0, 1.5), [3.0, 5.0], 0.04)
  expect is_value(:exponential(-2.0), [0.25, -0.75], 2.718281828459045)
  expect is_value(:cosine(4.0), [0.25], 0.5403023058681398)
  expect is_value(:power(-0.5), [1.0, 1.0, 2.0], 0.5)
  expect is_value(:log, [0.5, 1.5], 0.6931471805599453)
}
