// The same survey for peaks in wide boxes. Each is tried as a plain term, and as a product with 1.
import random
import /src/goal { Goal, Proportion }
import ./known
import ./survey { Limits }

const fractions: [Proportion; 4] = [0.1, 1e-2, 1e-3, 1e-4]
const budget = 100_000

// Plain terms have to be as safe as products, which keep within these.
const limits = Limits { share_missed: 0.0003, miss: 3.0 }

fn main() -> u8 {
  var rng = random.new(1)
  goals = fractions.map(fraction => Goal { relative: fraction, budget })
  peaks = List.filled_by(10_000, _ => known.draw_wide_peak(edit rng))
  are_plain_good = survey.survey("plain peaks", peaks, goals, limits)
  products = peaks.map(text => text.replace(")", ") * exponential(0)"))
  are_products_good = survey.survey("as products", products, goals, limits)
  if are_plain_good and are_products_good { 0 } else { 1 }
}
