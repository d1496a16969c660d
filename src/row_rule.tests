import random { Rng }
import ./blind_spots
import ./drawn
import ./geometry { Edges, Side, widest_axis }

// A box near the origin, whose sides are up to `scale` wide. Sides are often equal, as cells' are.
fn draw_box(edit rng: Rng, dimensions: Size, scale: F64) -> List<Side> {
  List.filled_by(dimensions, _ => {
    half_width = scale / F64(2 << rng.below(3))
    Side { middle: half_width + rng.float(), half_width }
  })
}

fn estimate_all(integrand: Integrand, boxes: [List<Side>]) -> Estimates {
  dimensions = boxes[0].size
  var row_rule = RowRule()
  row_rule.set_function(integrand, dimensions, resolution: 0.0)
  row_rule.set_half_widths(List.filled_by(dimensions, i => row(k => boxes[k][i].half_width)))
  row_rule.estimate(List.filled_by(dimensions, i => row(k => boxes[k][i].middle)))
}

// To a function of the coordinates' sum, two axes of one width are just as rough.
fn is_tie(integrand: Integrand, box: [Side], a: Int, b: Int) -> Bool {
  is_round = integrand is :gaussian(_, _) | :lorentzian(_, _)
  a == b or (not is_round and box[a].half_width == box[b].half_width)
}

// Checks each lane against the scalar rule, and returns how many lanes were left to that.
fn compare(integrand: Integrand, boxes: [List<Side>]) -> Int {
  found = estimate_all(integrand, boxes)
  var deferred = 0, samples = List<F64>()
  for k, box in boxes {
    if found.mean[k].is_nan() {
      deferred += 1
      continue
    }

    scalar = rule.estimate(integrand, box, edit samples)
    edges = box.map(side => {
      Edges { low: side.middle - side.half_width, high: side.middle + side.half_width }
    })

    noise = drawn.scalar_rounding(integrand, box, scalar)
    expect found.mean[k].is_near(scalar.mean, noise)
    match blind_spots.check(integrand, box, edges, scalar) {
      :seen(error) => {
        expect found.gap[k].is_near(error, noise)
        axis = found.axis[k].to_int() else panic("an axis is a number")
        expect is_tie(integrand, box, axis, rule.roughest_axis(box, samples)) or scalar.gap < noise
      }
      :unseen(bound) => {
        expect found.gap[k].is_near(bound, noise + 1e-12 * bound)
        expect found.axis[k] == F64(widest_axis(box))
      }
    }

    is_wave = integrand is :cosine(_)
    expect found.lowest[k].is_near(scalar.lowest, noise)
      or (is_wave and found.lowest[k].is_near(-1.0, 1e-15))
    expect found.highest[k].is_near(scalar.highest, noise)
      or (is_wave and found.highest[k].is_near(1.0, 1e-15))
  }

  deferred
}

test "every lane agrees with the scalar rule, or is left to it" (seed: Int) {
  var rng = random.new(seed)
  for dimensions in 2..=6 {
    integrand = drawn.integrand(edit rng, F64(1e-3).pow(rng.float()))
    scale = F64(1e-4).pow(square(rng.float()))
    _ = compare(integrand, List.filled_by(lanes, _ => draw_box(edit rng, dimensions, scale)))
  }
}

// A box within the term's domain, each of whose sides has been halved up to `depth` times.
fn draw_box_in(edit rng: Rng, within: term.Term, depth: Size) -> List<Side> {
  within.domain.map(bounds => {
    parts = 1 << rng.between(max(depth - 2, 0), depth)
    half_width = (bounds.high - bounds.low) / F64(2 * parts)
    Side { middle: bounds.low + F64(2 * rng.below(parts) + 1) * half_width, half_width }
  })
}

test "lanes agree with the scalar rule in any dimensions and bounds" (seed: Int) {
  var rng = random.new(seed)
  within = drawn.term(edit rng, rng.between(2, max_dimensions))
  depth = rng.below(12)
  integrand = within.factors[0].integrand
  _ = compare(integrand, List.filled_by(lanes, _ => draw_box_in(edit rng, within, depth)))
}

test "no lane is left to the scalar rule if its box is small beside the function's features" {
  var rng = random.new(1)
  for dimensions in [2, 3, 4, 5, 9] {
    for _ in 0..20 {
      boxes = List.filled_by(lanes, _ => draw_box(edit rng, dimensions, 0.02))
      expect compare(drawn.integrand(edit rng, 0.2), boxes) == 0
    }
  }
}

test "a function that's beyond a row's range is left to the scalar rule" {
  integrand: Integrand = each(
    :gaussian(-5.0, 0.1),
    :gaussian(0.5, 1e-320),
    :lorentzian(1e200, 1.0),
    :lorentzian(0.5, 1e-320),
    :breit_wigner(1e80, 1.0),
    :breit_wigner(1.0, 1e-200),
    :power(1e6),
    :power(-1e300),
    :exponential(1e6),
    :exponential(-1e300),
    :cosine(1e15),
  )
  var rng = random.new(2)
  expect compare(integrand, List.filled_by(lanes, _ => draw_box(edit rng, 3, 0.1))) == lanes
}

test "samples whose scalar sum would overflow are left to the scalar rule" {
  box: List<Side> = [
    Side { middle: 349.9, half_width: 0.01 },
    Side { middle: 350.0, half_width: 0.01 },
  ]
  expect compare(:exponential(1.0), List.filled(lanes, box)) == lanes
}
