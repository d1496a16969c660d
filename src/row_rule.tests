import math
import random { Rng }
import ./blind_spots
import ./integrand { Positive }
import ./rule { Side }

// A box near the origin, whose sides are up to `scale` wide. Sides are often equal, as cells' are.
fn draw_box(edit rng: Rng, dimensions: Size, scale: F64) -> List<Side> {
  List.filled_by(dimensions, _ => {
    half_width = scale / F64(2 << rng.below(3))
    Side { middle: half_width + rng.float(), half_width }
  })
}

fn estimate_all(integrand: Integrand, boxes: [List<Side>]) -> Estimates {
  dimensions = boxes[0].size
  var row_rule = RowRule()
  row_rule.set_function(integrand, dimensions)
  row_rule.set_half_widths(List.filled_by(dimensions, i => row(k => boxes[k][i].half_width)))
  row_rule.estimate(List.filled_by(dimensions, i => row(k => boxes[k][i].middle)))
}

// How far rounding may move the plain rule's results. Each sample is a few ulps off, and is taken
// in a slightly wrong place. The sizes of the weights add up to less than 4 for each dimension.
fn plain_rounding(integrand: Integrand, box: [Side], plain: rule.Estimate) -> F64 {
  size = max(plain.lowest.abs(), plain.highest.abs())
  width = math.sum_of(box, side => side.half_width)
  slope = match integrand {
    :cosine(frequency) => frequency.abs()
    :log => (plain.highest - plain.lowest) / width
    else => size * (plain.highest.ln() - plain.lowest.ln()) / width
  }

  // A place is rounded again as the peak's is taken from it.
  peak_place = match integrand {
    :gaussian(center, _) | :lorentzian(center, _) => center
    :breit_wigner(mass, _) => mass * mass
    else => 0.0
  }

  per_sample = 4.0 * size + slope * math.sum_of(box, side => side.high() + peak_place)
  4.0 * F64(box.size) * F64.epsilon() * per_sample
}

// To a function of the coordinates' sum, two axes of one width are just as rough.
fn is_tie(integrand: Integrand, box: [Side], a: Int, b: Int) -> Bool {
  is_round = integrand is :gaussian(_, _) | :lorentzian(_, _)
  a == b or (not is_round and box[a].half_width == box[b].half_width)
}

// Checks each lane against the plain rule, and returns how many lanes were left to that.
fn compare(integrand: Integrand, boxes: [List<Side>]) -> Int {
  found = estimate_all(integrand, boxes)
  var refused = 0, samples = List<F64>()
  for k, box in boxes {
    if found.mean[k].is_nan() {
      refused += 1
      continue
    }

    plain = rule.estimate(integrand, box, edit samples)
    unseen = blind_spots.unseen_error(integrand, box, plain)

    noise = plain_rounding(integrand, box, plain)
    expect found.mean[k].is_near(plain.mean, noise)
    if unseen is some(bound) {
      expect found.gap[k].is_near(bound, noise + 1e-12 * bound)
      expect found.axis[k] == F64(rule.widest_axis(box))
    } else {
      expect found.gap[k].is_near(plain.gap, noise)
      axis = found.axis[k].to_int() else panic("an axis is a number")
      expect is_tie(integrand, box, axis, plain.roughest_axis) or plain.gap < noise
    }

    is_wave = integrand is :cosine(_)
    expect found.lowest[k].is_near(plain.lowest, noise)
      or (is_wave and found.lowest[k].is_near(-1.0, 1e-15))
    expect found.highest[k].is_near(plain.highest, noise)
      or (is_wave and found.highest[k].is_near(1.0, 1e-15))
  }

  refused
}

// A function that changes over distances of about `length`.
fn draw_integrand(edit rng: Rng, length: F64) -> Integrand {
  size = Positive.of(length * (1.0 + rng.float())) else panic("a length is above 0")
  sign = if rng.chance(0.5) { 1.0 } else { -1.0 }
  match rng.below(7) {
    0 => :gaussian(rng.float(), size)
    1 => :exponential(sign / size)
    2 => :lorentzian(rng.float(), size)
    3 => :breit_wigner(Positive.of(0.5 + rng.float()) else panic("it's above 0"), size)
    4 => :power(sign * (rng.float() + 0.1 / size))
    5 => :log
    else => :cosine(sign / size)
  }
}

test "every lane agrees with the plain rule, or is left to it" (seed: Int) {
  var rng = random.new(seed)
  for dimensions in 2..=6 {
    integrand = draw_integrand(edit rng, F64(1e-3).pow(rng.float()))
    scale = F64(1e-4).pow(square(rng.float()))
    _ = compare(integrand, List.filled_by(lanes, _ => draw_box(edit rng, dimensions, scale)))
  }
}

test "no lane is left to the plain rule if its box is small beside the function's features" {
  var rng = random.new(1)
  for dimensions in [2, 3, 4, 5, 9] {
    for _ in 0..20 {
      boxes = List.filled_by(lanes, _ => draw_box(edit rng, dimensions, 0.02))
      expect compare(draw_integrand(edit rng, 0.2), boxes) == 0
    }
  }
}

test "a function that's beyond a row's range is left to the plain rule" {
  integrand: Integrand = each(
    :gaussian(-5.0, 0.1),
    :gaussian(0.5, 1e-320),
    :lorentzian(1e200, 1.0),
    :lorentzian(0.5, 1e-320),
    :breit_wigner(1e80, 1.0),
    :breit_wigner(1.0, 1e-200),
    :power(1e6),
    :power(-1e300),
    :exponential(1e6),
    :exponential(-1e300),
    :cosine(1e15),
  )
  var rng = random.new(2)
  expect compare(integrand, List.filled_by(lanes, _ => draw_box(edit rng, 3, 0.1))) == lanes
}

test "samples whose plain sum would overflow are left to the plain rule" {
  box: List<Side> = [
    Side { middle: 349.9, half_width: 0.01 },
    Side { middle: 350.0, half_width: 0.01 },
  ]
  expect compare(:exponential(1.0), List.filled(lanes, box)) == lanes
}
