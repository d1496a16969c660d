// Grades 5 and 133 share a slot, and the last two are settled.
const grades = [4, 5, 133, 134, first_settled_grade + 5, first_settled_grade + 133]

type Choice = Int where 0 <= it < 6
type Step = push(is_second_term: Bool, grade: Choice, count: u8) | pop | pop_and_put_back

// A region's value is its number, so that each can be told from the others.
data Item { number: F64, term: Size, grade: Int }

fn items_of(pile: Pile) -> List<Item> {
  pile.regions.map(it => Item { number: it.value, term: pile.layout.term, grade: pile.grade })
}

test "each region stays with its term and grade, and the worst waiting pile comes first" (
  steps: [Step; 12],
) {
  var heap = PileHeap(), items = List<Item>(), number = 0.0
  shelves = [0, 1].map(term => heap.add_shelf(Layout { term, dimensions: 2, bits: 40 }))
  for step in steps {
    if step is :push(is_second_term, choice, count) {
      (term, grade) = (Int(is_second_term), grades[choice])
      for _ in 0..count {
        number += 1.0
        heap.push(shelves[term], grade, Packed { value: number, first: 0, second: 0 })
        items.push(Item { number, term, grade })
      }

      continue
    }

    worst = items.map(item => item.grade).filter(grade => grade < first_settled_grade).max()
    expect heap.peek()?.grade == worst

    pile = heap.pop() else continue
    expect pile.grade == worst and 1 <= pile.regions.size <= pile_size
    if step is :pop_and_put_back {
      heap.add(pile)
    } else {
      taken = items_of(pile)
      items.retain(item => not taken.has(item))
    }
  }

  var left = List<Item>()
  heap.visit(pile => left += items_of(pile))
  expect left.sorted_by(item => item.number) == items
}

test "regions of one grade fill a pile before they start another" {
  var heap = PileHeap(), sizes = List<Size>()
  shelf = heap.add_shelf(Layout { term: 7, dimensions: 2, bits: 40 })
  for i in 0..2 * (pile_size + 3) {
    heap.push(shelf, i % 2, Packed { value: 0.0, first: 0, second: 0 })
  }

  heap.visit(pile => sizes.push(pile.regions.size))
  expect sizes.sorted() == [3, 3, pile_size, pile_size]
}
