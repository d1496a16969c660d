import math { pi }
import random
import ./drawn
import ./measured { whole_region }
import ./term { parse_terms }
import ./textbook
import /test/known

test "refining reaches each known integral, within the estimated error" {
  (text, exact) = each(
    ("1 gaussian(0.3, 0.05) -1..2", 0.05 * F64(2.0 * pi).sqrt()),
    ("1 lorentzian(0, 1) -1..1", pi / 2.0),
    ("1 breit_wigner(2, 0.5) 3..5", pi / 2.0),
    ("-3 exponential(1) 0..1 0..1 0..1", -3.0 * F64(1.0).expm1().powi(3)),
    ("1 cosine(1) -1..1 -2..2", 4.0 * F64(1.0).sin() * F64(2.0).sin()),
    ("1 power(-0.5) 0..4", 4.0),
    ("1 log() 0..1", -1.0),
  )
  answer = textbook.integrate(text, 1e-7)
  expect (answer.value - exact).abs() <= answer.error <= 1e-7
}

test "rules that agree by accident don't end the refining early" {
  // Without the comparison of halves with their parent, this misses by five times the tolerance.
  width = 0.002598727706176236
  bounds = "-0.35778800477012196..0.9647347922684234 -0.5497906234502865..1.612086870768043"
  answer = textbook.integrate("1 gaussian(0.14195722086253443, {width}) {bounds}", 7.5e-8)
  expect answer.value.is_near(2.0 * pi * width * width, answer.error)
}

// Its value is moved by any amount from below rounding to about its own size.
fn misjudged(edit rng: random.Rng, region: Region) -> Region {
  value = region.value * (1.0 + F64(1e-18).pow(rng.float()))
  Region(region.term, region.cell, value, region.error, region.axis)
}

test "halves never have much less error than the change that they made to the value" (seed: Int) {
  var rng = random.new(seed)
  terms = [drawn.term(edit rng, rng.between(1, 4))]
  var sampler = Sampler(terms)
  var region = sampler.whole_domains()[0]
  while not region.is_settled() {
    parent = misjudged(edit rng, region)
    (lower, upper) = sampler.halve(parent)
    change = (lower.value + upper.value - parent.value).abs()
    expect min(lower.error, upper.error) >= change / 4.0
    region = if rng.chance(0.5) { lower } else { upper }
  }
}

test "the known values match ones that were worked out separately" {
  (text, exact) = each(
    ("1 cosine(4.3) 0..1 0..1 0..1", 0.058161101),
    ("1 lorentzian(0.25, 0.1) 0..1 0..1", 0.095776810),
    ("1 breit_wigner(1.3, 0.9) 0..1 0..1 0..1", 0.626844312),
    ("1 gaussian(0.4, 0.65) 0..1 0..1 0..1 0..1 0..1", 0.593083887),
    ("-3 exponential(1) 0..1 0..1", -3.0 * F64(1.0).expm1().powi(2)),
    ("1 power(-0.5) 0..1 0..1", 8.0 / 3.0 * (F64(2.0).sqrt() - 1.0)),
    ("1 log() 0..1 0..1", F64(4.0).ln() - 1.5),
    ("1 log()[1] * cosine(2)[2] 0..1 -1..1 0..3", -3.0 * F64(2.0).sin()),
    ("1 power(-0.9) * log() 0..1", -100.0),
    ("1 power(-0.5)[1] * power(-1) 0..1 0..1", pi + F64(4.0).ln()),
    (
      "1 lorentzian(0.3, 0.1) * lorentzian(0.3, 0.1) 0..1",
      0.05 * (0.44 + F64(3.0).atan() + F64(7.0).atan()),
    ),
  )
  expect known.value(parse_terms(text)[0]).is_near(exact, 1e-9)
}

// A run may end on any term's first estimate, so its error has to be right without any halving.
fn is_first_error_enough(text: Str) -> Bool {
  region = whole_region(text)
  region.value.is_near(known.value(parse_terms(text)[0]), region.error)
}

test "the error of any term's first estimate covers its true miss" (seed: Int) {
  var rng = random.new(seed)
  texts = List.filled_by(100, _ => known.draw_term(edit rng))
  expect texts.filter(text => not is_first_error_enough(text)) == []
}

test "a first estimate's error covers its miss even if the rules agree to the last digits" {
  expect is_first_error_enough("1 cosine(4.2510756650856765) 0..1 0..1 0..1")
  expect is_first_error_enough("1 lorentzian(0.44677721822544336, 0.1) 0..1")
}

test "a weight scales the value, and its size scales the error" {
  (once, weighted) = (whole_region("1 log() 0..1"), whole_region("-4 log() 0..1"))
  expect weighted.value == -4.0 * once.value and weighted.error == 4.0 * once.error
}

test "a polynomial settles at once, and still reports its rounding error" {
  dimensions = each(1..=16)
  region = whole_region("1 power(1){" 0..1".repeat(dimensions)}")
  expect region.is_settled() and 0.0 < region.error < 1e-12
  expect region.value.is_near(F64(dimensions) / 2.0, region.error)
}

test "halving takes the evaluations that its cost says" {
  terms = parse_terms("1 log(){" 0..1".repeat(each(1..=4))}")
  var sampler = Sampler(terms)
  region = sampler.whole_domains()[0]
  before = sampler.evaluations
  _ = sampler.halve(region)
  expect sampler.evaluations - before == region.cost()
}

expect whole_region("\n1 exponential(1000) 0..1") fails OutOfRange { line: 2 }
expect whole_region("1 cosine(1e300) 0..1") fails OutOfRange { line: 1 }

test "the error of any product's first estimate covers its true miss" (seed: Int) {
  var rng = random.new(seed)
  expect is_first_error_enough(known.draw_product(edit rng))
}
