// Terms whose integrals are known by other means, for tests and the survey to compare with. Nothing
// here uses the program's rules, or its code for the functions.
import math { pi }
import random { Rng }
import /src/integrand { Integrand }
import /src/term { Bounds, Term }

// Writes a term with any of the functions, over an uneven box in 1 to 5 dimensions.
pub fn draw_term(edit rng: Rng) -> Text {
  var text = match rng.below(7) {
    0 => "1 gaussian({rng.float()}, {F64(0.05).pow(rng.float())})"
    1 => "1 lorentzian({rng.float()}, {F64(0.05).pow(rng.float())})"
    2 => "1 breit_wigner({draw(edit rng, 0.5, 2.0)}, {draw(edit rng, 0.1, 1.5)})"
    3 => "1 exponential({draw(edit rng, -8.0, -0.5)})"
    4 => "1 cosine({draw(edit rng, 0.5, 10.0)})"
    5 => "1 power({draw(edit rng, -0.9, 5.0)})"
    else => "1 log()"
  }

  for _ in 0..rng.between(1, 5) {
    low = max(draw(edit rng, -0.2, 0.5), 0.0)
    text.add(" {low}..{low + draw(edit rng, 0.3, 1.5)}")
  }

  text
}

fn draw(edit rng: Rng, low: F64, high: F64) -> F64 { low + (high - low) * rng.float() }

// The term's value, to about nine digits if its box is of moderate size and has few dimensions.
pub fn value(term: Term) -> F64 {
  term.weight * integral(term.factors[0].integrand, term.domain)
}

fn integral(integrand: Integrand, box: [Bounds]) -> F64 {
  n = box.size
  match integrand {
    :gaussian(center, width) => bell(box, center, width * F64(2.0).sqrt())
    :lorentzian(center, width) => lorentzian(box, center, width)
    :breit_wigner(mass, width) => over_corners(box, s => {
      // The function is Im(1 / z) / MW, with z = s - M² - iMW. This is Im(z^(n - 1) ln z), scaled.
      (x, y) = (s - mass * mass, -mass * width)
      (size, angle) = (x.hypot(y), y.atan2(x))
      turn = F64(n - 1) * angle
      size.powi(n - 1) * (turn.sin() * size.ln() + turn.cos() * angle) / (F64(n).gamma() * -y)
    })
    :exponential(rate) => over_corners(box, s => (rate * s).exp() / rate.powi(n))
    :cosine(k) => over_corners(box, s => (k * s - F64(n) * pi / 2.0).cos() / k.powi(n))
    :power(p) => over_corners(box, s => {
      s.pow(p + F64(n)) * (p + 1.0).gamma() / (p + 1.0 + F64(n)).gamma()
    })
    :log => over_corners(box, s => {
      harmonic = math.sum(List.filled_by(n, i => 1.0 / F64(i + 1)))
      if s == 0.0 { 0.0 } else { s.powi(n) * (s.ln() - harmonic) / F64(n + 1).gamma() }
    })
  }
}

// Integrates a function of the sum of n coordinates, given its nth antiderivative.
fn over_corners(box: [Bounds], antiderivative: fn(F64) -> F64) -> F64 {
  var total = 0.0
  for corner in 0..(1 << box.size) {
    var s = 0.0, sign = 1.0
    for axis, side in box {
      is_low = ((corner >> axis) & 1) == 0
      s += if is_low { side.low } else { side.high }
      if is_low { sign = -sign }
    }

    total += sign * antiderivative(s)
  }

  total
}

// The integral of exp(-r² / width²).
fn bell(box: [Bounds], center: F64, width: F64) -> F64 {
  var product = 1.0
  for side in box {
    (a, b) = ((side.low - center) / width, (side.high - center) / width)

    // In a tail, erf would round to 1 at both ends.
    (near, far) = if a + b > 0.0 { (a, b) } else { (-b, -a) }
    area = if near > 1.0 { near.erfc() - far.erfc() } else { far.erf() - near.erf() }
    product *= area * width * F64(pi).sqrt() / 2.0
  }

  product
}

// 1 / (1 + x) is the integral of exp(-t) exp(-t x) over t > 0, so a Lorentzian is a mix of bells.
// This adds them up by the trapezoid rule in ln t.
fn lorentzian(box: [Bounds], center: F64, width: F64) -> F64 {
  var sum = 0.0
  for step in -160..16 {
    t = (F64(step) / 4.0).exp()
    sum += t * (-t).exp() * bell(box, center, width / t.sqrt()) / 4.0
  }

  sum
}
