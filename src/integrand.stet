// The built-in functions. Each is `shape(part(x1) + part(x2) + …)`, so it's defined in any number
// of dimensions, and points that share a coordinate can share its part.
import ./floats { square }

pub type Positive = F64 where it > 0.0, "must be above 0"

// Below, s is the sum of the coordinates, and r is the distance from (center, center, …).
pub type Integrand =
  | gaussian(center: F64, width: Positive)         // exp(-r² / (2 width²))
  | lorentzian(center: F64, width: Positive)       // 1 / (1 + r² / width²)
  | breit_wigner(mass: Positive, width: Positive)  // 1 / ((s - mass²)² + mass² width²)
  | exponential(rate: F64)                         // exp(rate s)
  | cosine(frequency: F64)                         // cos(frequency s)
  | power(exponent: F64)                           // s^exponent
  | log                                            // ln s

pub fn Integrand.part(self, x: F64) -> F64 {
  match self {
    :gaussian(center, width) | :lorentzian(center, width) => square((x - center) / width)
    :breit_wigner(_, _) | :exponential(_) | :cosine(_) | :power(_) | :log => x
  }
}

// The coordinate whose part is 0.
pub fn Integrand.origin(self) -> F64 {
  if self is :gaussian(center, _) | :lorentzian(center, _) { center } else { 0.0 }
}

// Replaces each sum of parts with the function's value there.
pub simd fn Integrand.shape(self, edit sums: [F64]) {
  match self {
    :gaussian(_, _) => for edit s in sums { s = (-0.5 * s).exp() }
    :lorentzian(_, _) => for edit s in sums { s = 1.0 / (1.0 + s) }
    :breit_wigner(mass, width) => for edit s in sums {
      s = 1.0 / (square(s - square(mass)) + square(mass * width))
    }
    :exponential(rate) => for edit s in sums { s = (rate * s).exp() }
    :cosine(frequency) => for edit s in sums { s = (frequency * s).cos() }
    :power(exponent) => for edit s in sums { s = s.pow(exponent) }
    :log => for edit s in sums { s = s.ln() }
  }
}

// Replaces each sum of parts with the logarithm of the function's size there, and multiplies its
// sign by the function's.
pub simd fn Integrand.log_shape(self, edit sums: [F64], edit signs: [F64]) {
  require signs.size == sums.size

  match self {
    :gaussian(_, _) => for edit s in sums { s *= -0.5 }
    :exponential(rate) => for edit s in sums { s *= rate }
    :power(exponent) => for edit s in sums { s = exponent * s.ln() }
    :lorentzian(_, _) | :breit_wigner(_, _) | :cosine(_) | :log => {
      @shape(edit sums)
      for i in 0..sums.size {
        signs[i] *= F64(1.0).copysign(sums[i])
        size = sums[i].abs()
        sums[i] = if size < F64.smallest_normal() { log_of_underflow } else { size.ln() }
      }
    }
  }
}

// What `log_shape` gives if it works out the function's value first, and that underflows.
const log_of_underflow = F64.smallest_normal().ln()

// How far a logarithm from `log_shape` may be from the truth. From 1 up, none of the value is
// known.
pub inline fn Integrand.slip(self, log: F64) -> F64 {
  is_lost = log == log_of_underflow and self is not :gaussian(_, _) | :exponential(_) | :power(_)
  if is_lost { 1.0 } else { 4.0 * F64.epsilon() * log.abs() }
}
