import random { Rng }
import ./drawn
import ./factor { Axes }
import ./goal { Goal }
import ./integrand { Integrand }
import ./solver
import ./term { parse_terms }
import /test/known

fn on(integrand: Integrand, axes: [Int]) -> Factor {
  Factor { integrand, axes: Axes { bits: u32(axes.sum(axis => 1 << axis)) } }
}

// The rule's points in the box, with a list of coordinates for each axis.
fn coordinates(box: [Side]) -> List<List<F64>> {
  List.filled_by(box.size, axis => {
    var alone = List.filled(box.size, Side { middle: 0.0, half_width: 0.0 }), xs = List<F64>()
    alone[axis] = box[axis]
    rule.sum_parts(:log, alone, edit xs)
    xs
  })
}

test "each sample is the product of the factors' values, each on its own axes" (seed: Int) {
  var rng = random.new(seed), product = ProductRule()
  for dimensions in 1..=4 {
    box = List.filled_by(dimensions, _ => {
      Side { middle: 0.5 + rng.float(), half_width: 0.1 + 0.4 * rng.float() }
    })

    factors = List.filled_by(rng.between(1, 8), _ => Factor {
      integrand: drawn.integrand(edit rng, 0.3),
      axes: Axes { bits: u32(rng.between(1, (1 << dimensions) - 1)) },
    })

    _ = product.estimate(factors, box)
    expect product.samples.size == rule.sample_count(dimensions)

    points = coordinates(box)
    for i, sample in product.samples {
      var expected = 1.0
      for factor in factors {
        var value = [0.0]
        for axis, xs in points {
          if factor.axes.has(axis) { value[0] += factor.integrand.part(xs[i]) }
        }

        factor.integrand.shape(edit value)
        expected *= value[0]
      }

      expect sample.is_near(expected, 1e-9 * expected.abs())
    }
  }
}

test "factors that are out of a double's range can make up for each other" {
  box = [Side { middle: 1000.0, half_width: 1.0 }]
  var product = ProductRule()
  found = product.estimate([on(:exponential(-1.0), [0]), on(:exponential(1.001), [0])], box)
  expect found.mean.is_near(2.718282281506, 1e-10)
}

test "the axis to halve is never one along which the product is constant or straight" {
  wide = Side { middle: 1e9, half_width: 1e9 }
  unit = Side { middle: 0.5, half_width: 0.5 }
  function: Integrand = each(:gaussian(0.3, 1.0), :power(2.0))
  var product = ProductRule()
  _ = product.estimate([on(:power(1.0), [1]), on(function, [2])], [wide, wide, unit, wide])
  expect product.roughest_axis(4) == 2
}

// Functions of one axis, which is written as #, with bounds. Each ? is where a nudge adds digits.
type Part = (Str, Str)

const zero_in_the_middle: List<Part> = [
  ("log()[#]", "0..2.0?"),
  ("log()[#]", "0.5..1.5?"),
  ("log()[#]", "0.5..2.5?"),
  ("cosine(1.5707963267948966)[#] * exponential(1)[#]", "0.5..1.5?"),
]

const polynomials: List<Part> = [
  ("power(2.0?)[#]", "0..1"),
  ("power(2.0?)[#]", "0..2"),
  ("power(3.0?)[#]", "0..1"),
  ("power(1.0?)[#] * power(1)[#]", "0..1"),
]

const others: List<Part> = [
  ("exponential(-1)[#]", "0..1"),
  ("gaussian(0, 1)[#]", "-3..3"),
  ("power(-2.5)[#]", "1e6..2e6"),
  ("lorentzian(0, 1)[#]", "0..1"),
]

fn draw_parts(edit rng: Rng, from: [Part], count: Size) -> List<Part> {
  List.filled_by(count, _ => from[rng.below(from.size)])
}

fn product_of(parts: [Part], nudge: Str) -> Text {
  factors = List.filled_by(parts.size, i => parts[i].0.replace("#", "{i + 1}"))
  "1 {factors.join(" * ")} {parts.map(part => part.1).join(" ")}".replace("?", nudge)
}

// The evaluations that it takes to get this share of the known value, if the budget is enough.
fn work_for(text: Str, share: F64, budget: Int) -> Int? {
  terms = parse_terms(text)
  exact = known.value(terms[0])
  goal = Goal { tolerance: share * exact.abs(), budget }
  outcome = solver.solve(terms, goal, 1)
  if outcome.verdict != :converged { return none }

  // An error is only an estimate, and a few of these miss a loose tolerance by a tenth of it.
  expect outcome.summary.total.value.is_near(exact, 2.0 * goal.tolerance)
  outcome.summary.total.evaluations
}

test "round numbers and the order of the axes don't add much to a product's work" (seed: Int) {
  var rng = random.new(seed)
  (kind, share) = each((zero_in_the_middle, 0.1), (polynomials, 1e-4))
  var parts = draw_parts(edit rng, kind, 3) + draw_parts(edit rng, others, rng.between(1, 2))
  nudged = work_for(product_of(parts, "1"), share, 1_000_000) else panic("it's an easy product")

  rng.shuffle(edit parts)
  expect work_for(product_of(parts, ""), share, 3 * nudged) is not none
}
