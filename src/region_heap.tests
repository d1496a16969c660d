import ./sampler { Sampler }
import ./term { parse_terms }

// Nearby weights share a small heap, and distant ones don't.
type Step = push_nearby(u8) | push_any(i32) | pop

fn with_weight(weight: Int) -> Region {
  terms = parse_terms("{weight} log() 0..1")
  var sampler = Sampler(terms)
  sampler.whole_domains()[0]
}

test "it agrees with a sorted list" (steps: List<Step>) {
  var heap = RegionHeap(), errors = List<F64>()
  for step in steps {
    region = match step {
      :push_nearby(offset) => with_weight(10_000 + Int(offset))
      :push_any(weight) => with_weight(weight)
      :pop => {
        expect heap.pop()?.error == errors.pop()
        continue
      }
    }

    errors.push(region.error)
    errors.sort_by(error => error)
    heap.push(region)
    expect heap.peek()?.error == errors.last()
  }

  var left = List<F64>()
  heap.visit(region => left.push(region.error))
  expect left.sorted_by(error => error) == errors
}
