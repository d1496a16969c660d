// Measures how often, and how far, a success misses the true value. README.md gives the results.
import random
import /src/goal { Goal }
import /src/solver
import /src/term { parse_terms }
import ./known

const tolerances = [1e-2, 1e-3, 1e-4, 1e-5, 1e-6]
pub const budget = 300_000

// A survey fails beyond these.
pub data Limits { share_missed: F64 = 0.002, miss: F64 = 10.0 }

// Round parameters on the unit cube, in 1 to 5 dimensions.
fn grid() -> List<Text> {
  var functions: List<Text> = ["log()"]
  for k in 1..=100 { functions.push("cosine({F64(k) / 10.0})") }
  for k in -20..=6 {
    if k != 0 { functions.push("exponential({F64(k) / 2.0})") }
  }

  for k in -4..=29 { functions.push("power({F64(k) / 5.0})") }
  for k in 1..=20 {
    for center in 0..=10 {
      functions.push("gaussian({F64(center) / 20.0}, {F64(k) / 20.0})")
      functions.push("lorentzian({F64(center) / 20.0}, {F64(k) / 20.0})")
    }

    for width in 1..=10 {
      functions.push("breit_wigner({F64(k) / 10.0}, {F64(width) / 10.0})")
    }
  }

  functions.flat_map(function => List.filled_by(5, i => "1 {function}{" 0..1".repeat(i + 1)}"))
}

// Prints a line of results, and returns whether they're within the limits.
pub fn survey(title: Str, texts: [Text], goals: [Goal], limits: Limits = Limits {}) -> Bool {
  var successes = 0, misses = 0, worst = 0.0, worst_run = ""
  for text in texts {
    terms = parse_terms(text)
    exact = known.value(terms[0])
    for goal in goals {
      outcome = solver.solve(terms, goal, 1)
      if outcome.verdict != :converged { break }

      total = outcome.summary.total.value
      tolerance = if goal.relative is some(part) { part * total.abs() } else { goal.tolerance }
      miss = (total - exact).abs() / tolerance
      if miss.is_nan() { panic("the known value is a number") }
      successes += 1
      if miss > 1.0 { misses += 1 }
      if miss > worst {
        worst = miss
        worst_run = "{text} with a tolerance of {tolerance}"
      }
    }
  }

  Console.print("{title}: {misses} of {successes} successes were outside their tolerance")
  Console.print("  the worst by {worst.to_fixed(1)} times: {worst_run}")
  F64(misses) < limits.share_missed * F64(successes) and worst <= limits.miss
}

fn main() -> u8 {
  var rng = random.new(1)
  goals = tolerances.map(tolerance => Goal { tolerance, budget })
  is_grid_good = survey("round parameters", grid(), goals)
  drawn = List.filled_by(20_000, _ => known.draw_term(edit rng))
  is_drawn_good = survey("random terms", drawn, goals)
  products = List.filled_by(5000, _ => known.draw_product(edit rng))
  are_products_good = survey("random products", products, goals)
  if is_grid_good and is_drawn_good and are_products_good { 0 } else { 1 }
}
