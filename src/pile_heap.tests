// Ranks 5 and 133 share a slot. The last four grades have one flag or both.
const grades: [Grade; 8] = [4, 5, 133, 134, ranks + 5, ranks + 133, 2 * ranks + 5, 3 * ranks + 5]

type Choice = Int where 0 <= it < 8
type Step = push(is_second_term: Bool, grade: Choice, count: u8) | pop | pop_and_put_back

// A region's value is its number, so that each can be told from the others.
data Item { number: u64, term: Size, grade: Grade }

fn layout_for(term: Size) -> Layout {
  Layout { term, dimensions: 2, coarse_bits: 20, fine_bits: 32, max_depth: 41 }
}

fn items_of(pile: Pile) -> List<Item> {
  List.filled_by(pile.size(), i => Item {
    number: pile.get(i).value,
    term: pile.layout.term,
    grade: pile.grade,
  })
}

test "each region stays with its term and grade, and the worst waiting pile comes first" (
  steps: [Step; 12],
) {
  var heap = PileHeap(), items = List<Item>(), number: u64 = 0
  shelves = [0, 1].map(term => heap.add_shelf(layout_for(term)))
  for step in steps {
    if step is :push(is_second_term, choice, count) {
      (term, grade) = (Int(is_second_term), grades[choice])
      for _ in 0..2 * Int(count) {
        number += 1
        heap.push(
          shelves[term],
          Packed { value: number, coarse: 0, fine: u64(Int(packing.is_fine(grade))) },
          grade,
        )
        items.push(Item { number, term, grade })
      }

      continue
    }

    worst =
      items.filter(it => not packing.is_settled(it.grade)).map(it => u16(rank_of(it.grade))).max()
    expect heap.urgency() == worst.map(rank => packing.error_of(rank, u64.max_value()))

    pile = heap.pop() else continue
    expect u16(rank_of(pile.grade)) == worst and 1 <= pile.size() <= pile_size
    if step is :pop_and_put_back {
      heap.add(pile)
    } else {
      taken = items_of(pile)
      items.retain(item => not taken.has(item))
    }
  }

  var left = List<Item>()
  heap.visit(pile => left += items_of(pile))
  expect left.sorted_by(item => item.number) == items
}

test "regions of one grade fill a pile before they start another" {
  var heap = PileHeap(), sizes = List<Size>()
  shelf = heap.add_shelf(layout_for(7))
  for i in 0..2 * (pile_size + 3) {
    heap.push(shelf, Packed { value: 0, coarse: 0, fine: 0 }, u16(i % 2))
  }

  heap.visit(pile => sizes.push(pile.size()))
  expect sizes.sorted() == [3, 3, pile_size, pile_size]
}
