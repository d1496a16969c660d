// The same survey for relative tolerances, including loose ones that end a run early.
import random
import /src/goal { Goal, Proportion }
import ./known
import ./survey { budget }

const fractions: [Proportion; 5] = [0.5, 0.1, 1e-2, 1e-3, 1e-6]

fn main() -> u8 {
  var rng = random.new(1)
  goals = fractions.map(fraction => Goal { relative: fraction, budget })
  drawn = List.filled_by(10_000, _ => known.draw_term(edit rng))
  is_drawn_good = survey.survey("random terms", drawn, goals)
  products = List.filled_by(2000, _ => known.draw_product(edit rng))
  are_products_good = survey.survey("random products", products, goals)
  if is_drawn_good and are_products_good { 0 } else { 1 }
}
