import math
import ./packing { error_of, grade_of }

const layout = Layout { term: 0, dimensions: 2, coarse_bits: 20, fine_bits: 32, max_depth: 41 }

test "a pile gives back its regions in order, singly, by the row and after a split" {
  (fine, count) = (each(u64(0), 9), each(1, lanes, lanes + 1, pile_size))
  regions = List.filled_by(count, i => {
    Packed { value: u64(i), coarse: u64(i + 1) *% 0x9e37_79b9_7f4a_7c15, fine: fine * u64(i + 1) }
  })

  var pile = Pile(layout, u16(grade_of(1e-9, false, fine)))
  pile.grow_to(count)
  for region in regions { expect pile.push(region) }
  expect pile.size() == count and not pile.push(regions[0])

  var into = PackedRow {}
  for start in 0..count by lanes {
    pile.read_row(start, edit into)
    for k in 0..lanes { expect into.get(k) == regions[min(start + k, count - 1)] }
    errors = regions[start..].first_items(lanes).map(it => error_of(pile.grade, it.coarse))
    expect into.error(pile.grade, rows.first_lanes(count - start)) == math.exact_sum(errors)
  }

  rest = pile.split_off(count / 3)
  expect List.filled_by(pile.size(), i => pile.get(i)) == regions[..count / 3]
  expect List.filled_by(rest.size(), i => rest.get(i)) == regions[count / 3..]
}
