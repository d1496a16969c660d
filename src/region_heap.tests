import ./measured { whole_region }

// Nearby weights share a small heap, and distant ones don't.
type Step = push_nearby(u8) | push_any(i32) | pop

test "a region heap agrees with a sorted list" (steps: List<Step>) {
  var heap = RegionHeap(), errors = List<F64>()
  for step in steps {
    region = match step {
      :push_nearby(offset) => whole_region("{10_000 + Int(offset)} log() 0..1")
      :push_any(weight) => whole_region("{weight} log() 0..1")
      :pop => {
        expect heap.pop()?.error == errors.pop()
        continue
      }
    }

    errors.push(region.error)
    errors.sort_by(error => error)
    heap.push(region)
    expect heap.peek()?.error == errors.last()
  }

  var left = List<F64>()
  heap.visit(region => left.push(region.error))
  expect left.sorted_by(error => error) == errors
}
