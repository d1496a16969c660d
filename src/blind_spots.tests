import math { pi }
import random { Rng }
import ./drawn { between_powers }
import ./goal { Goal }
import ./solver
import ./term { parse_terms }
import ./textbook
import /test/known

// Whether the textbook algorithm meets this share of the value, both by its estimate and in truth.
fn textbook_finds(text: Str, exact: F64, share: F64) -> Bool {
  tolerance = share * exact.abs()
  answer = textbook.integrate(text, tolerance)
  answer.error <= tolerance and answer.value.is_near(exact, tolerance)
}

// The integral of a Gaussian from 0 to 1.
fn gaussian_area(center: F64, width: F64) -> F64 {
  spread = width * F64(2.0).sqrt()
  spread * F64(pi).sqrt() / 2.0 * (((1.0 - center) / spread).erf() + (center / spread).erf())
}

type Thousandths = Int where 0 <= it <= 1000
type Sharpness = Int where 0 <= it <= 8

test "a peak is found wherever it is, however sharp" (place: Thousandths, sharpness: Sharpness) {
  (center, width) = (F64(place) / 1000.0, F64.from_decimal(1, -sharpness))
  expect textbook_finds("1 gaussian({center}, {width}) 0..1", gaussian_area(center, width), 1e-5)

  area = width * (((1.0 - center) / width).atan() + (center / width).atan())
  expect textbook_finds("1 lorentzian({center}, {width}) 0..1", area, 1e-5)
}

test "a peak in two dimensions is found in a corner, on a boundary and between samples" {
  center = each(0.0, 0.5, 0.3)
  expect textbook_finds(
    "1 gaussian({center}, 1e-6) 0..1 0..1",
    gaussian_area(center, 1e-6).powi(2),
    1e-3,
  )
}

test "a narrow resonance, a steep edge, a strong singularity and a fast wave are all resolved" {
  expect textbook_finds("1 breit_wigner(3, 1e-7) 0..100", pi / 3e-7, 1e-3)
  expect textbook_finds("1 exponential(-1e7) 0..1", 1e-7, 1e-6)
  expect textbook_finds("1 power(1e6) 0..1", 1.0 / 1_000_001.0, 1e-6)
  expect textbook_finds("1 power(-0.9) 0..1", 10.0, 1e-9)
  expect textbook_finds("1 power(-1.5) 0..1 0..1", 8.0 - 4.0 * F64(2.0).sqrt(), 1e-4)
  expect textbook_finds("1 cosine(1000) 0..1", F64(1000.0).sin() / 1000.0, 0.1)
}

test "what doubles can't resolve is left in the error" {
  (text, exact) = each(
    ("1 gaussian(0.3, 1e-20) 0..1", gaussian_area(0.3, 1e-20)),
    ("1e-40 gaussian(0.5, 1e-16) 0..1", 1e-40 * gaussian_area(0.5, 1e-16)),
  )
  answer = textbook.integrate(text, 1e-3 * exact)
  expect answer.error > 1e-3 * exact and answer.value.is_near(exact, answer.error)
}

data Peak {
  text: Text,
  exact: F64,
  is_near_low: Bool,  // Cells get as fine as they need to there, however far the other bound is.
}

// A peak or an edge that's up to 1e30 of its widths from either bound. Half of them have a second
// axis, which takes them through piles, and is too thin to change the value by a thousandth.
fn draw_peak(edit rng: Rng) -> Peak {
  (place, width) = (between_powers(edit rng, -1.0, 3.0), between_powers(edit rng, -3.0, 1.0))
  below = width * between_powers(edit rng, 0.0, 30.0)
  above = width * between_powers(edit rng, 0.0, 30.0)
  (function, low, high, thin_from) = match rng.below(6) {
    0 => ("gaussian({place}, {width})", place - below, place + above, place)
    1 => ("lorentzian({place}, {width})", place - below, place + above, place)
    2 => ("breit_wigner({place.sqrt()}, {width / place.sqrt()})", place - below, place + above, 0.0)
    3 => ("exponential({1.0 / width})", -below, width, 0.0)
    4 => ("exponential({-1.0 / width})", width, width + above, 0.0)
    else => ("power({-1.5 - 0.4 * rng.float()})", width, width + above, 0.0)
  }

  alone = "{function} {low}..{high}"
  thickness = 1e-4 * width
  Peak {
    text: if rng.chance(0.5) {
      "1 {alone}"
    } else {
      "{1.0 / thickness} {alone} {thin_from}..{thin_from + thickness}"
    },
    exact: known.value(parse_terms("1 {alone}")[0]),
    is_near_low: low > -1e6 * width,
  }
}

// An error is only an estimate, so this allows a miss of a hundred tolerances beyond it.
fn is_accounted_for(peak: Peak) -> Bool {
  goal = Goal { tolerance: 1e-4 * peak.exact, budget: 1_000_000 }
  outcome = solver.solve(parse_terms(peak.text), goal, 1) catch _ { return false }
  total = outcome.summary.total
  total.value.is_near(peak.exact, total.error + 1e-2 * peak.exact)
    and (outcome.verdict == :converged or not peak.is_near_low)
}

test "however wide the bounds, a peak is in the value or in the error" (seed: Int) {
  var rng = random.new(seed)
  peaks = List.filled_by(20, _ => draw_peak(edit rng))
  expect peaks.filter(peak => not is_accounted_for(peak)).map(peak => peak.text) == []
}
