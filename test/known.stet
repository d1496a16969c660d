// Terms whose integrals are known by other means, for tests and the survey to compare with. Nothing
// here uses the program's rules, or its code for the functions.
import math { pi }
import random { Rng }
import /src/factor { Axes, Factor }
import /src/integrand { Integrand }
import /src/term { Bounds, Term }

// Writes a term with any of the functions, over an uneven box in 1 to 5 dimensions.
pub fn draw_term(edit rng: Rng) -> Text {
  function = draw_function(edit rng, 0.05, -0.9)
  "1 {function}{draw_bounds(edit rng, rng.between(1, 5))}"
}

// The same for a product. Its axes fall into groups, each with no factor, one or several.
pub fn draw_product(edit rng: Rng) -> Text {
  dimensions = rng.between(1, 5)
  var left = List.filled_by(dimensions, i => "{i + 1}"), factors = List<Text>()
  rng.shuffle(edit left)
  while not left.is_empty() and factors.size <= 5 {
    group = left.split_off(left.size - min(rng.between(1, 3), left.size))
    count = if group.size == 3 {
      1
    } else {
      rng.between(if factors.is_empty() { 1 } else { 0 }, 3)
    }

    for i in 0..count {
      axes = if i == 0 or rng.chance(0.3) { group.join(", ") } else { group[rng.below(group.size)] }
      function = draw_function(edit rng, if count == 1 { 0.05 } else { 0.1 }, -0.9 / F64(count))
      factors.push("{function}[{axes}]")
    }
  }

  // One factor on all the axes would be a plain term.
  if factors.size == 1 and dimensions <= 3 { return draw_product(edit rng) }

  rng.shuffle(edit factors)
  "1 {factors.join(" * ")}{draw_bounds(edit rng, dimensions)}"
}

// Writes a peak with round numbers, over a box in 1 to 5 dimensions that's mostly far wider.
pub fn draw_wide_peak(edit rng: Rng) -> Text {
  (place, width) = (F64(rng.between(2, 30)) / 10.0, F64(rng.between(1, 25)) / 10.0)
  function = match rng.below(5) {
    0 => "gaussian({place}, {width})"
    1 => "lorentzian({place}, {width})"
    2 => "power({-0.25 - F64(rng.below(12)) / 2.0})"
    else => "breit_wigner({place}, {width})"
  }

  var text = "1 {function}"
  for _ in 0..[1, 2, 2, 2, 2, 3, 3, 3, 4, 5][rng.below(10)] {
    low = if function.starts_with("power") { 1 } else { [0, 0, 0, -1, -10][rng.below(5)] }
    text.add(" {low}..{max(low, 0) + rng.between(1, [5, 40, 40, 200][rng.below(4)])}")
  }

  text
}

fn draw_function(edit rng: Rng, narrowest: F64, lowest_power: F64) -> Text {
  match rng.below(7) {
    0 => "gaussian({rng.float()}, {narrowest.pow(rng.float())})"
    1 => "lorentzian({rng.float()}, {narrowest.pow(rng.float())})"
    2 => "breit_wigner({draw(edit rng, 0.5, 2.0)}, {draw(edit rng, 2.0 * narrowest, 1.5)})"
    3 => "exponential({draw(edit rng, -8.0, -0.5)})"
    4 => "cosine({draw(edit rng, 0.5, 10.0)})"
    5 => "power({draw(edit rng, lowest_power, 5.0)})"
    else => "log()"
  }
}

fn draw_bounds(edit rng: Rng, dimensions: Size) -> Text {
  var text = ""
  for _ in 0..dimensions {
    low = max(draw(edit rng, -0.2, 0.5), 0.0)
    text.add(" {low}..{low + draw(edit rng, 0.3, 1.5)}")
  }

  text
}

fn draw(edit rng: Rng, low: F64, high: F64) -> F64 { low + (high - low) * rng.float() }

// The term's value, to about nine digits if its box is of moderate size and has few dimensions.
// Factors that share axes may have only one or two between them.
pub fn value(term: Term) -> F64 {
  factors = term.factors.filter(factor => factor.integrand != :exponential(0.0))  // That one is 1.
  var product = term.weight, done = Axes {}
  for axis, bounds in term.domain {
    if done.has(axis) { continue }
    linked = linked_to(axis, factors)
    done = done.union(linked)
    product *= match factors.filter(factor => factor.axes.is_within(linked))[..] {
      [] => bounds.high - bounds.low
      [only] => integral(only.integrand, linked.pick(term.domain))
      several => by_quadrature(several, linked, term.domain)
    }
  }

  product
}

// The axis, and those that a chain of factors joins it to.
fn linked_to(axis: Size, factors: [Factor]) -> Axes {
  var linked = Axes {}.with_axis(axis)
  for _ in factors {
    for factor in factors {
      if (factor.axes.bits & linked.bits) != 0 { linked = linked.union(factor.axes) }
    }
  }

  linked
}

data Node { x: F64, weight: F64 }

// The tanh-sinh rule, which crowds toward the bounds enough for a pole of power -0.9 at 0. It needs
// peaks to be at least a fifteenth as wide as the bounds.
fn nodes(bounds: Bounds) -> List<Node> {
  (width, step) = (bounds.high - bounds.low, 1.0 / 48.0)
  List.filled_by(400, i => {
    t = F64(i - 250) * step
    odds = (-pi * t.sinh()).exp()
    share = 1.0 / (1.0 + odds)
    Node {
      x: bounds.low + width * share,
      weight: width * step * pi * t.cosh() * share * (odds * share),
    }
  })
}

fn by_quadrature(factors: [Factor], axes: Axes, domain: [Bounds]) -> F64 {
  require axes.size() <= 2

  numbers = axes.pick(List.filled_by(domain.size, axis => axis))
  (first, second) = (numbers[0], numbers[numbers.size - 1])
  inner = nodes(domain[second])
  outer: List<Node> = if first == second {
    [Node { x: 0.0, weight: 1.0 }]
  } else {
    nodes(domain[first])
  }

  var point = List.filled(domain.size, 0.0), total = 0.0
  for a in outer {
    for b in inner {
      point[first] = a.x
      point[second] = b.x
      var product = a.weight * b.weight
      for factor in factors { product *= value_at(factor, point) }
      total += product
    }
  }

  total
}

fn value_at(factor: Factor, point: [F64]) -> F64 {
  center = if factor.integrand is :gaussian(c, _) | :lorentzian(c, _) { c } else { 0.0 }
  var s = 0.0, r_squared = 0.0
  for axis, x in point {
    if factor.axes.has(axis) {
      s += x
      r_squared += (x - center) * (x - center)
    }
  }

  match factor.integrand {
    :gaussian(_, width) => (-r_squared / (2.0 * width * width)).exp()
    :lorentzian(_, width) => 1.0 / (1.0 + r_squared / (width * width))
    :breit_wigner(mass, width) => 1.0 / ((s - mass * mass).powi(2) + (mass * width).powi(2))
    :exponential(rate) => (rate * s).exp()
    :cosine(frequency) => (frequency * s).cos()
    :power(exponent) => s.pow(exponent)
    :log => s.ln()
  }
}

fn integral(integrand: Integrand, box: [Bounds]) -> F64 {
  n = box.size
  match integrand {
    :gaussian(center, width) => bell(box, center, width * F64(2.0).sqrt())
    :lorentzian(center, width) => lorentzian(box, center, width)
    :breit_wigner(mass, width) => over_corners(box, s => {
      // The function is Im(1 / z) / MW, with z = s - M² - iMW. This is Im(z^(n - 1) ln z), scaled.
      (x, y) = (s - mass * mass, -mass * width)
      (size, angle) = (x.hypot(y), y.atan2(x))
      turn = F64(n - 1) * angle
      size.powi(n - 1) * (turn.sin() * size.ln() + turn.cos() * angle) / (F64(n).gamma() * -y)
    })
    :exponential(rate) => over_corners(box, s => (rate * s).exp() / rate.powi(n))
    :cosine(k) => over_corners(box, s => (k * s - F64(n) * pi / 2.0).cos() / k.powi(n))
    :power(p) => over_corners(box, s => {
      s.pow(p + F64(n)) * (p + 1.0).gamma() / (p + 1.0 + F64(n)).gamma()
    })
    :log => over_corners(box, s => {
      harmonic = math.sum(List.filled_by(n, i => 1.0 / F64(i + 1)))
      if s == 0.0 { 0.0 } else { s.powi(n) * (s.ln() - harmonic) / F64(n + 1).gamma() }
    })
  }
}

// Integrates a function of the sum of n coordinates, given its nth antiderivative.
fn over_corners(box: [Bounds], antiderivative: fn(F64) -> F64) -> F64 {
  var total = 0.0
  for corner in 0..(1 << box.size) {
    var s = 0.0, sign = 1.0
    for axis, side in box {
      is_low = ((corner >> axis) & 1) == 0
      s += if is_low { side.low } else { side.high }
      if is_low { sign = -sign }
    }

    total += sign * antiderivative(s)
  }

  total
}

// The integral of exp(-r² / width²).
fn bell(box: [Bounds], center: F64, width: F64) -> F64 {
  var product = 1.0
  for side in box {
    (a, b) = ((side.low - center) / width, (side.high - center) / width)

    // In a tail, erf would round to 1 at both ends.
    (near, far) = if a + b > 0.0 { (a, b) } else { (-b, -a) }
    area = if near > 1.0 { near.erfc() - far.erfc() } else { far.erf() - near.erf() }
    product *= area * width * F64(pi).sqrt() / 2.0
  }

  product
}

// 1 / (1 + x) is the integral of exp(-t) exp(-t x) over t > 0, so a Lorentzian is a mix of bells.
// This adds them up by the trapezoid rule in ln t.
fn lorentzian(box: [Bounds], center: F64, width: F64) -> F64 {
  var sum = 0.0
  for step in -160..16 {
    t = (F64(step) / 4.0).exp()
    sum += t * (-t).exp() * bell(box, center, width / t.sqrt()) / 4.0
  }

  sum
}
