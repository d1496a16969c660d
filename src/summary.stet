// Adds up a finished run's regions, and checks that they cover each domain.
import math { ExactSum }
import ./pile { Pile, half_width_of, pile_size }
import ./region { Region }
import ./rule
import ./term { Term }

pub data Subtotal { value: F64, error: F64, evaluations: Int }

pub data Summary { terms: List<Subtotal>, total: Subtotal }

type TermSums {
  value: ExactSum = ExactSum.new(),
  error: ExactSum = ExactSum.new(),
  volume: ExactSum = ExactSum.new(),
  regions: Size = 0,
}

// Each worker adds up its own regions. The sums are exact, so it doesn't matter who had which.
pub type Sums { by_term: Map<Size, TermSums> }

pub fn Sums.of(regions: [Region]) -> Sums {
  var sums = Sums { by_term: Map() }
  for region in regions { sums.add(region) }
  sums
}

pub fn Sums.add(edit self, region: Region) {
  edit sums = @by_term.get_or_insert_by(region.term, () => TermSums {})
  sums.value.add(region.value)
  sums.error.add(region.error)
  sums.volume.add(region.cell.volume())
  sums.regions += 1
}

pub fn Sums.add_pile(edit self, pile: Pile) {
  edit sums = @by_term.get_or_insert_by(pile.layout.term, () => TermSums {})
  sums.add_packed(pile)
  sums.regions += pile.regions.size
}

simd fn TermSums.add_packed(edit self, pile: Pile) {
  var values = [0.0; pile_size], volumes = [1.0; pile_size], words = [[u64(0); pile_size]; 2]
  var error = 0.0  // A pile's errors add up exactly.
  for k, packed in pile.regions {
    (values[k], words[0][k], words[1][k]) = (packed.value, packed.first, packed.second)
    error += pile.error(packed.second)
  }

  (layout, count) = (pile.layout, pile.regions.size)
  for axis in 0..layout.dimensions {
    field = layout.field(axis)
    for k in 0..count {
      volumes[k] *= 2.0 * layout.fraction(half_width_of(layout.code(words[field.word][k], field)))
    }
  }

  @value.add_all(values[..count])
  @error.add(error)
  @volume.add_all(volumes[..count])
}

pub fn Sums.merge(edit self, other: Sums) {
  for term, part in other.by_term {
    edit sums = @by_term.get_or_insert_by(term, () => TermSums {})
    sums.value.merge(part.value)
    sums.error.merge(part.error)
    sums.volume.merge(part.volume)
    sums.regions += part.regions
  }
}

pub fn Sums.summarize(self, terms: [Term]) -> Summary {
  var value = ExactSum.new(), error = ExactSum.new(), subtotals = List<Subtotal>()
  for index, term in terms {
    sums = @by_term.get(index) else panic("a term has no regions")
    if not is_exactly_one(sums.volume) { panic("a term's regions don't add up to its domain") }
    value.merge(sums.value)
    error.merge(sums.error)

    // The whole domain was measured once, and each further region took two measurements.
    evaluations = (2 * sums.regions - 1) * rule.sample_count(term.domain.size)
    subtotals.push(Subtotal { value: sums.value.value(), error: sums.error.value(), evaluations })
  }

  spent = subtotals.sum(subtotal => subtotal.evaluations)
  total = Subtotal { value: value.value(), error: error.value(), evaluations: spent }
  Summary { terms: subtotals, total }
}

// Subtracts before rounding, or a tiny region could go missing unnoticed.
fn is_exactly_one(sum: ExactSum) -> Bool {
  var excess = copy sum
  excess.add(-1.0)
  excess.value() == 0.0
}
