import random { Rng }
import ./goal { BudgetTooSmall }
import ./sampler { OutOfRange }
import ./term { InvalidLine, parse_terms }
import ./textbook
import /test/known

const mixed = """
  3 gaussian(0.3, 0.01) 0..1
  -2 cosine(40) 0..1
  0.5 exponential(1) 0..1 0..1
  """

// The last term has enough regions to go into piles, and the products never do.
const with_products = """
  30 gaussian(0.3, 1e-3)[2] * cosine(3)[1] 0..1 0..1
  -2 power(-0.5) * log() 0..1
  0.5 exponential(1)[1] 0..1 -1..1
  1 lorentzian(0.4, 0.05) 0..1 0..1
  """

test "threads in any order agree with the textbook algorithm, for about the same work" {
  threads = each(1, 2, 5)
  outcome = simulate(only: [], () => solve(parse_terms(mixed), Goal { tolerance: 1e-7 }, threads))
  (total, expected) = (outcome.summary.total, textbook.integrate(mixed, 1e-7))
  expect outcome.verdict == :converged and total.error <= 1e-7
  expect total.value.is_near(expected.value, 1e-7)
  expect total.evaluations <= expected.evaluations * 5 / 4
}

test "threads in any order bring products and plain terms to their known sum" {
  terms = parse_terms(with_products)
  threads = each(1, 2, 5)
  outcome = simulate(only: [], () => solve(terms, Goal { tolerance: 1e-6 }, threads))
  total = outcome.summary.total
  expect outcome.verdict == :converged and total.error <= 1e-6
  expect total.value.is_near(terms.map(term => known.value(term)).sum(), 1e-6)
}

test "an overflow that one thread finds stops them all" {
  // The samples overflow only after several halvings toward the origin.
  terms = parse_terms("{mixed}\n1e20 power(-1.9) 0..1e-157 0..1e-157")
  simulate(only: [], () => {
    expect solve(terms, Goal { tolerance: 1e-7 }, 3) fails OutOfRange { line: 4 }
  })
}

test "effort goes to the terms with the most weight, whatever its sign" {
  terms = parse_terms("1 log() 0..1\n-1e4 log() 0..1\n1e-9 log() 0..1\n0 log() 0..1")
  outcome = solve(terms, Goal { tolerance: 1e-6 }, each(1, 4))
  spent = outcome.summary.terms.map(subtotal => subtotal.evaluations)
  expect 15 < spent[0] < spent[1] and spent[2] == 15 and spent[3] == 15
}

test "effort goes to the products with the most weight, whatever its sign" {
  lines = [1.0, -1e4, 1e-12, 0.0].map(weight => "{weight} log() * power(-0.5) 0..1")
  outcome = solve(parse_terms(lines.join("\n")), Goal { tolerance: 1e-6 }, each(1, 4))
  spent = outcome.summary.terms.map(subtotal => subtotal.evaluations)
  expect 15 < spent[0] < spent[1] and spent[2] == 15 and spent[3] == 15
}

test "a tolerance that doubles can't meet still gets a good answer" {
  outcome = solve(parse_terms("1 log() 0..1\n1 power(1) 0..1"), Goal { tolerance: 1e-30 }, 2)
  total = outcome.summary.total
  expect outcome.verdict == :out_of(:precision)
  expect (total.value + 0.5).abs() <= total.error < 1e-13
}

// Each takes some hundreds of regions, so most are halved in piles.
fn busy_term() -> (Str, F64) {
  each(
    ("-3 gaussian(0.3, 0.01) 0..1 0..2", 1e-9),
    ("2 lorentzian(0.4, 0.05) 0..1 0..1 -1..1", 1e-5),
    ("1 breit_wigner(0.9, 0.02) 0..1 0..1.3", 1e-2),
    ("1 exponential(-30) 0..1 0..1 0..2 0..1", 1e-9),
    ("1 cosine(20) 0..1 0..1.3", 1e-6),
    ("1 power(-1.9) 0..1 0..1.3", 1e-4),
    ("1 log() 0..1 0..1 0..1.3", 1e-7),
  )
}

test "halving in piles agrees with the textbook algorithm, for nearly the same work" {
  (text, tolerance) = busy_term()
  outcome = solve(parse_terms(text), Goal { tolerance }, each(1, 3))
  (total, expected) = (outcome.summary.total, textbook.integrate(text, tolerance))
  expect outcome.verdict == :converged and total.error <= tolerance
  expect total.value.is_near(expected.value, tolerance / 10.0)
  expect (total.evaluations - expected.evaluations).abs() <= expected.evaluations / 20
}

test "a busy term in many dimensions, below 0 or far from it, comes to its known value" {
  (text, budget) = each(
    ("1 gaussian(-2, 0.4){" -3..-1.5 -2.2..0.3".repeat(3)}", 100_000),
    ("-1 lorentzian(-1e6, 0.2) -1000001..-999999.5 -1000000.1..-999998", 20_000),
    ("1 cosine(1){" -0.9..0.4 5..5.5".repeat(4)}", 300_000),
    ("1 exponential(-1){" -1..0.5 -0.25..0.25".repeat(6)}", 1_000_000),
  )
  terms = parse_terms(text)
  total = solve(terms, Goal { tolerance: 1e-30, budget }, 2).summary.total
  exact = known.value(terms[0])
  expect total.value.is_near(exact, total.error) and total.error < 1e-2 * exact.abs()
}

// A function with its bounds, and the logarithm of its integral, which may be far too small for a
// double.
fn draw_faint(edit rng: Rng) -> (Text, F64) {
  (from, reach) = (F64(1e140).pow(rng.float()), 1e20 * F64(1e120).pow(rng.float()))
  (far, depth) = (1e9 * from, 500.0 + 400.0 * rng.float())
  match rng.below(5) {
    0 => ("exponential(-1) {depth}..{reach}", -depth)
    1 => ("exponential(-1) {depth}..{depth + 30.0} 0..30", -depth)
    2 => ("power(-3) {from}..{from * reach}", F64(0.5).ln() - 2.0 * from.ln())
    3 => ("lorentzian(0, 1e-20) {far}..{far * reach}", F64(1e-40).ln() - far.ln())
    else => {
      widths = List.filled_by(4, _ => F64(1e150).pow(1.5 * rng.float() - 1.0))
      bounds = widths.map(width => "0..{width}").join(" ")
      ("power(0) {bounds}", widths.map(width => width.ln()).sum())
    }
  }
}

test "however faint a term is before it's weighted, it's in the value or in the error" (seed: Int) {
  var rng = random.new(seed)
  for _ in 0..20 {
    (function, logarithm) = draw_faint(edit rng)
    weight = F64(1e100).pow(2.0 * rng.float() - 1.0)
    exact = (logarithm + weight.ln()).exp()
    if not 1e-280 < exact < 1e280 { continue }

    terms = parse_terms("{weight} {function}") catch InvalidLine { mistake: :scale, .. } {
      continue
    }

    outcome = solve(terms, Goal { tolerance: 1e-9 * exact }, 1)
    expect outcome.summary.total.value.is_near(exact, outcome.summary.total.error + 1e-7 * exact)
  }
}

test "regions that settle in piles end a run that doubles can't finish" {
  outcome = solve(parse_terms("1 exponential(1) 0..1 0..1"), Goal { tolerance: 1e-30 }, 2)
  total = outcome.summary.total
  expect outcome.verdict == :out_of(:precision)
  expect (total.value - F64(1.0).expm1().powi(2)).abs() <= total.error < 1e-13
}

test "threads in any order meet a relative tolerance, for about the textbook algorithm's work" {
  (text, threads) = (each(mixed, with_products), each(1, 2, 5))
  terms = parse_terms(text)
  outcome = simulate(only: [], () => solve(terms, Goal { relative: 1e-6 }, threads))
  (total, exact) = (outcome.summary.total, terms.map(term => known.value(term)).sum())
  expect outcome.verdict == :converged and total.error <= 1e-6 * total.value.abs()
  expect total.value.is_near(exact, 1e-6 * exact.abs())
  expect total.evaluations <= textbook.integrate(text, 0.0, relative: 1e-6).evaluations * 5 / 4
}

test "in piles, a relative tolerance takes the work of the absolute one that it comes to" {
  (text, tolerance) = busy_term()
  terms = parse_terms(text)
  expected = solve(terms, Goal { tolerance }, 1).summary.total
  outcome = solve(terms, Goal { relative: tolerance / expected.value.abs() }, each(1, 3))
  total = outcome.summary.total
  expect outcome.verdict == :converged and total.value.is_near(expected.value, tolerance / 10.0)
  expect (total.evaluations - expected.evaluations).abs() <= expected.evaluations / 20
}

test "a relative tolerance gets the same digits for the same work, in any units" {
  (text, _) = busy_term()
  (_, some(function)) = text.cut(' ') else panic("a weight comes first")
  (goal, unit) = (Goal { relative: 1e-5 }, each(F64(1.0).ldexp(-600), F64(-1.0).ldexp(600)))
  expected = solve(parse_terms("1 {function}"), goal, 1).summary.total
  total = solve(parse_terms("{unit} {function}"), goal, 1).summary.total
  expect total.value / unit == expected.value and total.evaluations == expected.evaluations
}

test "terms that nearly cancel get the digits of what's left" {
  terms = parse_terms("1 gaussian(0.3, 0.1) 0..1 0..1\n-0.9999 gaussian(0.7, 0.1) 0..1 0..1")
  outcome = solve(terms, Goal { relative: 1e-4 }, each(1, 4))
  (total, exact) = (outcome.summary.total, 1e-4 * known.value(terms[0]))
  expect outcome.verdict == :converged and total.error <= 1e-4 * total.value
  expect total.value.is_near(exact, 1e-4 * exact)
}

test "a total of 0 can't meet a relative tolerance, but the run ends, and can meet an absolute one" {
  terms = parse_terms(each("1 log() 0..1\n-1 log() 0..1", "1 log() 0..1\n1 power(0) 0..1"))
  (tolerance, verdict) = each((0.0, Verdict.out_of(:precision)), (1e-9, Verdict.converged))
  threads = each(1, 3)
  outcome = simulate(only: [], () => solve(terms, Goal { tolerance, relative: 0.5 }, threads))
  total = outcome.summary.total
  expect outcome.verdict == verdict and total.value.abs() <= total.error <= max(tolerance, 1e-13)
}

test "a budget that's too small is refused before any of it is overspent" {
  // Sampling the first term would fail, since it overflows.
  terms = parse_terms("1 exponential(1000) 0..1\n1 log() 0..1 0..1")
  expect solve(terms, Goal { tolerance: 1.0, budget: 31 }, 1) fails BudgetTooSmall { needed: 32 }

  expect solve(terms, Goal { tolerance: 1.0, budget: 32 }, 1) fails OutOfRange { line: 1 }
}

test "threads in any order stay within the budget, and leave less of it than one halving takes" {
  (text, goal) = each(
    (mixed, Goal { tolerance: 1e-12, budget: 47 }),  // This is just the first estimates.
    (mixed, Goal { tolerance: 1e-12, budget: 400 }),
    (with_products, Goal { tolerance: 1e-12, budget: 66 }),  // So is this.
    (with_products, Goal { tolerance: 1e-12, budget: 3000 }),
    (with_products, Goal { relative: 1e-12, budget: 3000 }),
    // To spend these to the last region, a pile has to be split.
    ("1 cosine(20) 0..1 0..1.3", Goal { tolerance: 1e-12, budget: 20_000 }),
    ("1 cosine(20) 0..1 0..1.3", Goal { tolerance: 1e-12, budget: 30_011 }),
  )
  outcome = simulate(only: [], () => solve(parse_terms(text), goal, 3))
  expect outcome.verdict == :out_of(:budget)

  // No term here has more than two dimensions, where each half takes 17 evaluations.
  (spent, one_halving) = (outcome.summary.total.evaluations, 2 * 17)
  expect goal.budget is some(budget) and budget - one_halving < spent <= budget
}

test "a budget that ends while a ridge is being found leaves the rest of it in the error" {
  terms = parse_terms("1 breit_wigner(1.33, 0.01) 0..1 0..1 0..1 0..1")
  total = solve(terms, Goal { tolerance: 1e-9, budget: 1_000_000 }, 1).summary.total
  expect total.value.is_near(known.value(terms[0]), total.error) and total.error < 1200.0
}

test "a budget that ends while a peak is being found isn't spent on one large batch" {
  terms = parse_terms("1 lorentzian(0.5, 0.1){" 0..1".repeat(5)}")
  outcome = solve(terms, Goal { tolerance: 1e-9, budget: 200_000 }, 1)

  // Batches of 8,192 evaluations leave an error of 1.1e-5, and batches of full size leave 1.7e-3.
  expect outcome.summary.total.error < 2e-5
}
