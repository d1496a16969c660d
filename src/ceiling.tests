import random
import ./term { parse_terms }
import /test/known

// The ceiling over the term's whole domain, as a bound on its value.
fn bound_of(text: Str) -> F64 {
  term = parse_terms(text)[0]
  edges = term.domain.map(bounds => Edges { low: bounds.low, high: bounds.high })
  ceiling(term.factors, edges, 1.0) * term.scale()
}

test "no product's integral is above its ceiling" (seed: Int) {
  var rng = random.new(seed)
  text = known.draw_product(edit rng)
  expect known.value(parse_terms(text)[0]).abs() <= bound_of(text) * (1.0 + 1e-9)
}

test "the ceiling is finite and holds where poles and logs meet" {
  (text, exact) = each(
    ("1 power(-0.999)[1] * power(-0.5)[2] 0..1 0..1", 2000.0),
    ("1 power(-30) * power(29.5) 0..4", 4.0),
    ("1 power(1)[1] * power(-2.5) 0..1 0..1", 1.171572875),
    ("1 power(-1.9)[1, 2] * power(0)[3] 0..1 0..1e-9 0..1", 1.398806012),
    ("1 power(-0.99){" * log()".repeat(4)} 0..1", 24e10),
  )
  expect exact * (1.0 - 1e-9) <= bound_of(text) < F64.infinity()
}

expect bound_of("1 gaussian(0.3, 1e-9)[2] * exponential(-2)[1] 1..2 0..1")
  .is_near(F64(-2.0).exp(), 1e-15)

test "the ceiling of Gaussians and exponentials is their product's own highest value" {
  (function, highest) = each(
    ("gaussian(0.3, 1e-3) * gaussian(0.31, 1e-3)", F64(-25.0).exp()),
    ("gaussian(0, 0.1) * exponential(50)", F64(12.5).exp()),
    ("gaussian(0, 0.1) * exponential(200)", F64(150.0).exp()),
    ("exponential(900) * exponential(-901)", 1.0),
  )
  expect highest <= bound_of("1 {function} 0..1") <= highest * (1.0 + 1e-6)
}
