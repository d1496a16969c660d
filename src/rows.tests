import random

test "the largest item is found in any lane" {
  lane = each(0..lanes)
  expect largest(row(k => if k == lane { -1.0 } else { -2.0 })) == -1.0
}

test "exp agrees with the prelude's, over its whole range" (seed: Int) {
  var rng = random.new(seed)
  for limit in [1e-9, 1.0, 20.0, max_exponent] {
    for x in [limit, -limit] + List.filled_by(50, _ => limit * (2.0 * rng.float() - 1.0)) {
      expect exp(x).is_near(x.exp(), 2.0 * F64.epsilon() * x.exp())
    }
  }
}

test "the cosine of a folded angle agrees with the prelude's, over its whole range" (seed: Int) {
  var rng = random.new(seed)
  for limit in [1e-9, pi, 100.0, max_angle] {
    for x in [limit, -limit] + List.filled_by(50, _ => limit * (2.0 * rng.float() - 1.0)) {
      expect cos(fold_angle(x)).is_near(x.cos(), 3.0 * F64.epsilon())
    }
  }
}

test "ln and pow agree with the prelude's, over their whole range" (seed: Int) {
  var rng = random.new(seed)
  for limit in [1e-9, 1.0, 20.0, 708.0] {
    for _ in 0..50 {
      x = (limit * (2.0 * rng.float() - 1.0)).exp()
      expect ln(x).is_near(x.ln(), 3.0 * F64.epsilon() * x.ln().abs())

      exponent = (2.0 * rng.float() - 1.0) * F64(1000.0).pow(rng.float())
      exact = x.pow(exponent)
      expect pow(x, exponent).is_near(exact, (3.0 + exponent.abs()) * F64.epsilon() * exact)
        or (pow(x, exponent).is_nan() and not 1e-90 < exact < 1e90)
    }
  }
}
