import random
import ./drawn
import ./factor { Axes }
import ./integrand { Integrand }

fn on(integrand: Integrand, axes: [Int]) -> Factor {
  Factor { integrand, axes: Axes { bits: u32(axes.sum(axis => 1 << axis)) } }
}

fn estimate_of(factors: [Factor], box: [Side]) -> Estimate {
  var product = ProductRule()
  product.estimate(factors, box)
}

// The rule's points in the box, with a list of coordinates for each axis.
fn coordinates(box: [Side]) -> List<List<F64>> {
  List.filled_by(box.size, axis => {
    var alone = List.filled(box.size, Side { middle: 0.0, half_width: 0.0 }), xs = List<F64>()
    alone[axis] = box[axis]
    rule.sum_parts(:log, alone, edit xs)
    xs
  })
}

test "each sample is the product of the factors' values, each on its own axes" (seed: Int) {
  var rng = random.new(seed), product = ProductRule()
  for dimensions in 1..=4 {
    box = List.filled_by(dimensions, _ => {
      Side { middle: 0.5 + rng.float(), half_width: 0.1 + 0.4 * rng.float() }
    })

    factors = List.filled_by(rng.between(1, 8), _ => Factor {
      integrand: drawn.integrand(edit rng, 0.3),
      axes: Axes { bits: u32(rng.between(1, (1 << dimensions) - 1)) },
    })

    _ = product.estimate(factors, box)
    expect product.samples.size == rule.sample_count(dimensions)

    points = coordinates(box)
    for i, sample in product.samples {
      var expected = 1.0
      for factor in factors {
        var value = [0.0]
        for axis, xs in points {
          if factor.axes.has(axis) { value[0] += factor.integrand.part(xs[i]) }
        }

        factor.integrand.shape(edit value)
        expected *= value[0]
      }

      expect sample.is_near(expected, 1e-9 * expected.abs())
    }
  }
}

test "factors that are out of a double's range can make up for each other" {
  box = [Side { middle: 1000.0, half_width: 1.0 }]
  found = estimate_of([on(:exponential(-1.0), [0]), on(:exponential(1.001), [0])], box)
  expect found.mean.is_near(2.718282281506, 1e-10)
}

test "the axis to halve is never one along which the product is constant or straight" {
  wide = Side { middle: 1e9, half_width: 1e9 }
  unit = Side { middle: 0.5, half_width: 0.5 }
  function: Integrand = each(:gaussian(0.3, 1.0), :power(2.0))
  factors = [on(:power(1.0), [1]), on(function, [2])]
  expect estimate_of(factors, [wide, wide, unit, wide]).roughest_axis == 2
}
