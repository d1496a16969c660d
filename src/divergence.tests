import random { Rng }

// Whole tenths, so that the model's sums are exact.
data Power { tenths: Int, axes: List<Int> }

// The rule as it's given: try every choice of axes whose LOW is 0.
fn model_diverges(powers: [Power], is_from_zero: [Bool]) -> Bool {
  for choice in 1..(1 << is_from_zero.size) {
    chosen =
      List.filled_by(is_from_zero.size, axis => axis).filter(axis => (choice >> axis) % 2 == 1)
    if not chosen.all(axis => is_from_zero[axis]) { continue }
    inside = powers.filter(power => power.axes.all(axis => chosen.has(axis)))
    if inside.sum(power => power.tenths) <= -10 * chosen.size { return true }
  }

  false
}

fn draw_power(edit rng: Rng, dimensions: Size) -> Power {
  var axes = List.filled_by(dimensions, axis => axis)
  rng.shuffle(edit axes)
  axes.truncate(rng.between(1, dimensions))
  Power { tenths: rng.between(-11 * axes.size, 5), axes }
}

fn factors_of(list: List<Factor>) -> Factors { Factors.of(list) else panic("there are 1 to 8") }

test "a product diverges just when some choice of axes says so, in any order" (seed: Int) {
  var rng = random.new(seed)
  for _ in 0..50 {
    dimensions = rng.between(1, 6)
    is_from_zero = List.filled_by(dimensions, _ => rng.chance(0.85))
    powers = List.filled_by(rng.between(1, 7), _ => draw_power(edit rng, dimensions))

    // The code is given the axes under other numbers, and the factors in another order.
    var places = List.filled_by(dimensions, axis => axis)
    rng.shuffle(edit places)
    var factors = powers.map(power => Factor {
      integrand: :power(F64(power.tenths) / 10.0),
      axes: Axes.matching(places, axis => power.axes.has(axis)),
    })

    factors.push(Factor { integrand: :log, axes: Axes.first(1) })
    rng.shuffle(edit factors)
    from_zero = Axes.matching(places, axis => is_from_zero[axis])
    expect diverges(factors_of(factors), from_zero) == model_diverges(powers, is_from_zero)
  }
}

fn diverges_on_one_axis(exponents: [F64]) -> Bool {
  axes = Axes.first(1)
  diverges(factors_of(exponents.map(it => Factor { integrand: :power(it), axes })), axes)
}

test diverges_on_one_axis {
  [-1.5, 1.0]                      => false
  [-0.7, -0.2, -0.1]               => true
  [-0.1, -0.2, -0.7]               => true
  [-0.9999999999999999]            => false
  [-0.5, -0.4999999999991]         => true
  [-0.5, -0.4999999999989]         => false
  [1e17, -1.0, -1e17]              => true
  [-1e17, -0.9, 1e17]              => false
  [-1e308, -1e308, 1e308, 1e308]   => false
  [1e308, 1e308, -1e308, -1.7e308] => true
  [-1e308, -1e308]                 => true
}
