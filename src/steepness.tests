import math { pi }
import random { Rng }
import ./goal { Goal }
import ./sampler { OutOfRange }
import ./solver
import ./term { parse_terms }
import /test/known

// Whether the solver meets this share of the value in budget, both by its estimate and in truth.
fn solver_finds(text: Str, exact: F64, share: F64, budget: Int = 100_000) -> Bool {
  tolerance = share * exact.abs()
  outcome = solver.solve(parse_terms(text), Goal { tolerance, budget }, 1)
  outcome.verdict == :converged and outcome.summary.total.value.is_near(exact, tolerance)
}

fn known_value(text: Str) -> F64 { known.value(parse_terms(text)[0]) }

fn draw_width(edit rng: Rng) -> F64 { 1e-3 * F64(1e-5).pow(rng.float()) }

test "one factor's peak is found without fine halving along the other axes" (seed: Int) {
  var rng = random.new(seed)
  (place, width) = (0.1 + 0.8 * rng.float(), draw_width(edit rng))
  peak = match rng.below(4) {
    0 => "gaussian({place}, {width})"
    1 => "lorentzian({place}, {width})"
    2 => "breit_wigner({place}, {width})"
    else => "exponential({-1.0 / width})"
  }

  text = "1 exponential(-1e-6)[1] * {peak}[2] * power(1)[4] 0..1e6 0..1 -1e9..1e9 0..1e3"
  expect solver_finds(text, known_value(text), 1e-4)
}

test "two Gaussians make a peak between them that's far below either's" (seed: Int) {
  var rng = random.new(seed)
  (place, a) = (0.1 + 0.7 * rng.float(), draw_width(edit rng))
  b = a * (0.3 + rng.float())
  other = place + 20.0 * rng.float() * a.hypot(b)
  height = (-0.5 * ((other - place) / a.hypot(b)).powi(2)).exp()
  area = height * F64(2.0 * pi).sqrt() * a * b / a.hypot(b)
  bells = "gaussian({place}, {a})[1] * gaussian({other}, {b})[1]"
  expect solver_finds("1 {bells} 0..1", area, 1e-5)
  expect solver_finds("1 {bells} * power(-0.5)[2] 0..1 0..1", 2.0 * area, 1e-2, 1_000_000)
}

test "a rising factor and a falling one make a peak, however far the bound is" (seed: Int) {
  var rng = random.new(seed)
  (p, k) = (8.0 * rng.float() - 0.5, F64(1e4).pow(rng.float() - 0.5))
  high = 1e3 / k * F64(1e20).pow(rng.float())
  exact = (p + 1.0).gamma() / k.pow(p + 1.0)
  expect solver_finds("1 power({p}) * exponential({-k}) 0..{high}", exact, 1e-6)
}

test "a narrow feature that the other factor's slope disguises is found" {
  // This is 1 except for a dip at 0, whose area is 1e-6 π / 2.
  expect solver_finds(
    "1e12 lorentzian(0, 1e-6) * power(2) 0..1",
    1.0 - 1e-6 * F64(1e6).atan(),
    1e-8,
  )
}

test "waves that are too fast for the samples, or are so only together, are resolved" {
  expect solver_finds("1 cosine(1000)[2] 0..1 0..1", F64(1000.0).sin() / 1000.0, 0.1)
  expect solver_finds("1 cosine(300) * cosine(300) 0..1", 0.5 + F64(600.0).sin() / 1200.0, 1e-3)
}

test "poles on some axes, on shared ones and under logs come to their values" {
  (text, exact) = each(
    ("1 power(-1.5) * power(1) 0..1", 2.0),
    ("1 power(-30) * power(29.5) 0..1", 2.0),
    ("1 power(-0.9) * log() * log() 0..1", 2000.0),
    ("1 power(-0.9)[2] 0..1e9 0..1 0..1", 1e10),
    ("1 power(-0.5)[1] * power(-0.5)[2] 0..1e12 0..1", 4e6),
    ("1 power(-0.5)[1] * power(-1) 0..1 0..1", pi + F64(4.0).ln()),
    ("1 power(5)[1] * power(-6.5) 0..1 0..1", 0.362518755),
    ("1 power(-2)[1] * power(1)[2] 1e-20..1 0..2", 2e20),
  )
  expect solver_finds(text, exact, 1e-4)
}

test "a product isn't refused because its ceiling is out of range in a wide box" {
  (text, exact) = each(
    ("1 power(14) * exponential(-1) 0..1e20", F64(15.0).gamma()),
    ("1 gaussian(0, 1) * power(2) 0..1e150", F64(pi / 2.0).sqrt()),
    ("1e-300 power(-3) * power(2) 1e-160..1", 1e-300 * F64(1e160).ln()),
  )
  expect solver_finds(text, exact, 1e-6)
}

test "a product is refused if its values overflow, but not for a huge ceiling with no weight" {
  goal = Goal { tolerance: 1e-6 }
  weightless = parse_terms("0 power(20) * exponential(-1) 0..1e20")
  expect solver.solve(weightless, goal, 1).summary.total.error == 0.0

  huge = parse_terms("1 power(200) * exponential(-1) 0..1e20")
  expect solver.solve(huge, goal, 1) fails OutOfRange { line: 1 }
}

test "slopes that cancel don't force fine halving" {
  cube = " 0..1".repeat(4)
  area = F64(pi).sqrt() * 1e-3 * F64(-25.0).exp()
  expect solver_finds(
    "1 gaussian(0.3, 1e-3) * gaussian(0.31, 1e-3){cube}",
    area.powi(4),
    1e-2,
    1_000_000,
  )
  expect solver_finds(
    "1 exponential(100) * exponential(-101){cube}",
    F64(-1.0).expm1().powi(4),
    1e-6,
  )
}

test "a factor whose rules agree by accident is checked, though another's axis is halved first" {
  tuned = each("cosine(4.2510756650856765)", "breit_wigner(1.3, 0.9)")
  other = each("power(-0.05)", "power(1)", "log()", "exponential(-3)", "gaussian(0.3, 1e-4)")
  text = "1 {tuned}[1, 2, 3] * {other}[4] 0..1 0..1 0..1 0..1"
  expect solver_finds(text, known_value(text), each(1e-1, 3e-2, 1e-2, 1e-4), 1_000_000)
}

test "a pole that only a high power on one of its axes tames comes to its value" (seed: Int) {
  var rng = random.new(seed)
  (rise, degree) = (20.0 * rng.float(), 0.3 + rng.float())

  // With x = s u, it's the integral of u^rise s^(degree - 1), up to s = 1 / max(u, 1 - u).
  upper = known_value("1 power({rise}) * power({-degree}) 0.5..1")
  var lower = 0.0, coefficient = 1.0
  for n in 0..80 {
    lower += coefficient * F64(0.5).pow(rise + F64(n + 1)) / (rise + F64(n + 1))
    coefficient *= (degree + F64(n)) / F64(n + 1)
  }

  text = "1 power({rise})[1] * power({degree - 2.0 - rise}) 0..1 0..1"
  expect solver_finds(text, (lower + upper) / degree, 1e-3, 1_000_000)
}

test "up to three sides count in full, and beyond that it depends on the peak" {
  sides = [2.5, 3.0, 4.0, 5.0, 8.0]
  expect sides.map(it => sides_that_count(:breit_wigner(1.0, 1.0), it)) == sides
  expect sides.map(it => sides_that_count(:gaussian(0.0, 1.0), it)) == [2.5, 3.0, 3.0, 3.0, 3.0]

  with_tails: Integrand = each(:lorentzian(0.0, 1.0), :power(-1.0))
  expect sides.map(it => sides_that_count(with_tails, it)) == [2.5, 3.0, 1.5, 0.0, 0.0]
}
