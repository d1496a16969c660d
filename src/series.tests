import ./rows { lanes }

test "the terms that are kept give every digit of cosh" {
  largest_x = each(0.0, 1e-12, 0.01, 1.0, 30.0, max_cosh_x)
  x = row(k => largest_x * F64(k + 1) / F64(lanes))
  for k, sum in evaluate(cosh.up_to(largest_x), x) {
    y = x[k].sqrt()
    expect sum.is_near(y.cosh(), (2.0 + y) * F64.epsilon() * sum)
  }
}
