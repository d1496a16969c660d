// Adds up a finished run's regions, and checks that they cover each domain.
import math { ExactSum }
import ./cell { Cell }
import ./moment
import ./packing { PackedRow, fraction, half_width_of }
import ./pile { Pile, pile_size }
import ./region { Region }
import ./rows { lanes, row }
import ./rule
import ./term { Term }

pub data Subtotal { value: F64, error: F64, evaluations: Int }

pub data Summary { terms: List<Subtotal>, total: Subtotal }

type TermSums {
  value: ExactSum = ExactSum.new(),
  error: ExactSum = ExactSum.new(),
  volume: ExactSum = ExactSum.new(),
  moment: u64 = 0,
  regions: Size = 0,
}

// Each worker adds up its own regions. The sums are exact, so it doesn't matter who had which.
pub type Sums { by_term: Map<Size, TermSums> }

pub fn Sums.of(regions: [Region]) -> Sums {
  var sums = Sums { by_term: Map() }
  for region in regions { sums.add(region) }
  sums
}

pub fn Sums.add(edit self, region: Region) {
  edit sums = @by_term.get_or_insert_by(region.term, () => TermSums {})
  sums.value.add(region.value)
  sums.error.add(region.error)
  sums.volume.add(region.cell.volume())
  sums.moment = moment.add(sums.moment, moment.of(region.cell))
  sums.regions += 1
}

pub simd fn Sums.add_pile(edit self, pile: Pile) {
  var values = [0.0; pile_size], volumes = [0.0; pile_size], regions = PackedRow {}, error = 0.0
  var moments = [u64(0); lanes]
  (layout, count) = (pile.layout, pile.size())
  for start in 0..count by lanes {
    pile.read_row(start, edit regions)
    error += regions.error(pile.grade, rows.first_lanes(count - start))  // This is exact.
    var volume = row(_ => F64(1 << layout.dimensions))

    // Each axis adds all the codes so far to the center, which gives them a moment's weights.
    var so_far = [u64(0); lanes], center = [u64(0); lanes]
    for axis in 0..layout.dimensions {
      for k in 0..lanes {
        code = layout.code(regions.coarse[k], regions.fine[k], axis)
        volume[k] *= fraction(half_width_of(code))
        so_far[k] = so_far[k] +% code
        center[k] = center[k] +% so_far[k]
      }
    }

    edit row_values = values[start..][..lanes]
    edit row_volumes = volumes[start..][..lanes]
    for k in 0..lanes {
      row_values[k] = F64.from_bits(regions.value[k])
      row_volumes[k] = volume[k]
      halvings = u32.wrap((F64(1.0).bits() -% volume[k].bits()) >> 52)
      own = moment.halve(center[k], halvings +% packing.code_bits)
      moments[k] = moment.add(moments[k], if start + k < count { own } else { 0 })
    }
  }

  edit sums = @by_term.get_or_insert_by(layout.term, () => TermSums {})
  sums.value.add_all(values[..count])
  sums.error.add(error)
  sums.volume.add_all(volumes[..count])
  for part in moments { sums.moment = moment.add(sums.moment, part) }
  sums.regions += count
}

pub fn Sums.merge(edit self, other: Sums) {
  for term, part in other.by_term {
    edit sums = @by_term.get_or_insert_by(term, () => TermSums {})
    sums.value.merge(part.value)
    sums.error.merge(part.error)
    sums.volume.merge(part.volume)
    sums.moment = moment.add(sums.moment, part.moment)
    sums.regions += part.regions
  }
}

pub fn Sums.summarize(self, terms: [Term]) -> Summary {
  var value = ExactSum.new(), error = ExactSum.new(), subtotals = List<Subtotal>()
  for index, term in terms {
    sums = @by_term.get(index) else panic("a term has no regions")
    if not is_exactly_one(sums.volume) { panic("a term's regions don't add up to its domain") }
    if sums.moment != moment.of(Cell.whole(term.domain.size)) {
      panic("a term's regions overlap, and leave a gap")
    }

    value.merge(sums.value)
    error.merge(sums.error)

    // The whole domain was measured once, and each further region took two measurements.
    evaluations = (2 * sums.regions - 1) * rule.sample_count(term.domain.size)
    subtotals.push(Subtotal { value: sums.value.value(), error: sums.error.value(), evaluations })
  }

  spent = subtotals.sum(subtotal => subtotal.evaluations)
  total = Subtotal { value: value.value(), error: error.value(), evaluations: spent }
  Summary { terms: subtotals, total }
}

// Subtracts before rounding, or a tiny region could go missing unnoticed.
fn is_exactly_one(sum: ExactSum) -> Bool {
  var excess = copy sum
  excess.add(-1.0)
  excess.value() == 0.0
}
