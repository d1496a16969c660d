import math { pi }
import ./goal { Goal }
import ./solver
import ./term { parse_terms }
import ./textbook

test "with no tolerance, refining ends at an error that covers the rounding" {
  (text, exact) = each(
    ("1 lorentzian(1000000, 0.25) 999999..1000001", 0.5 * F64(4.0).atan()),
    ("1 cosine(1) 1e9..1000000010", F64(1e9 + 10.0).sin() - F64(1e9).sin()),
  )
  answer = textbook.integrate(text, 0.0)
  expect (answer.value - exact).abs() <= answer.error < 1e-5
  expect answer.evaluations < 1000
}

// Whether a run with no tolerance ends by itself, at an error that covers its miss and is below
// `limit`.
fn settles_near(text: Str, exact: F64, limit: F64) -> Bool {
  outcome = solver.solve(parse_terms(text), Goal { tolerance: 0.0, budget: 3_000_000 }, 1)
  total = outcome.summary.total
  outcome.verdict == :out_of(:precision) and (total.value - exact).abs() <= total.error < limit
}

test "a product settles at the rounding of its steep axis, and not at that of a flat one" {
  bell = F64(2.0 * pi).sqrt()
  expect settles_near("1e9 gaussian(0.3, 1e-9)[2] * power(1)[1] 0..2 0..1", 2.0 * bell, 1e-5)
  expect settles_near("1 exponential(1)[1] 0..1 1e15..1000000000000001", F64(1.0).expm1(), 1e-12)
}

test "a product settles at the rounding of its factors' logarithms" {
  text = "1 exponential(1)[1] * exponential(-1)[2] * power(30)[3] * power(-30)[3]"
  expect settles_near("{text} 0..1 0..1 1e9..1.001e9", 1e6 * (2.0 * F64(1.0).cosh() - 2.0), 1e-4)
}

test "what a factor loses by underflow is in the value or the error, however large the others are" {
  (text, exact, limit) = each(
    ("1 exponential(-1)[1] * power(30)[2] 800..801 0..1e10", 7.479158e-40, 1e-49),
    ("1 power(-4) * power(3) 1e90..1e100", F64(1e10).ln(), 1e-9),
    ("1 lorentzian(0, 1e-100) * power(3) 1e60..1e61", 4.95e-79, 1e-62),
    ("1 breit_wigner(1, 1) * power(1.5) 1e160..1e161", 4.3245553e80, 1e96),
    ("1e300 gaussian(0, 1)[1] * cosine(0)[2] 39..40 0..1", 1.341828e-32, 1e-6),
  )
  outcome = solver.solve(parse_terms(text), Goal { tolerance: 0.0 }, 1)
  total = outcome.summary.total
  expect total.value.is_near(exact, total.error + 1e-6 * exact) and total.error < limit
}
