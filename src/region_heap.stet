// A priority queue of regions, with the largest error first.
//
// One binary heap of millions of regions spends half of a run waiting for memory. So this is many
// small heaps, each for a narrow range of errors, and the one that's being emptied stays in cache.
import sorted { SortedMap }
import ./region { Region, Spot }

pub type RegionHeap { heaps: SortedMap<u64, Heap<Region>> }  // None of the heaps is empty.
  claim @heaps.is_valid()

pub spec fn RegionHeap.coverage(self, spot: Spot) -> Int {
  @heaps.entries().sum(entry => entry.value.items().sum(region => region.coverage(spot)))
}

pub fn RegionHeap.new() -> RegionHeap {
  claim every spot: Spot { result.coverage(spot) == 0 }

  RegionHeap { heaps: SortedMap() }
}

// An error's exponent and the next six bits, which sort as errors do, since none is negative.
fn range_of(error: F64) -> u64 { error.bits() >> 46 }

fn is_worse(a: Region, b: Region) -> Bool { a.error > b.error }

pub fn RegionHeap.push(edit self, take region: Region) {
  claim every spot: Spot {
    @coverage(spot) == (old self).coverage(spot) + (old region).coverage(spot)
  }

  edit heap = @heaps.get_or_insert(range_of(region.error), Heap())
  heap.push(region, is_worse)
}

pub fn RegionHeap.peek(self) -> read Region? { (try @heaps.last()).value.peek() }

pub fn RegionHeap.pop(edit self) -> Region? {
  claim every spot: Spot {
    @coverage(spot) + (if result is some(region) { region.coverage(spot) } else { 0 })
      == (old self).coverage(spot)
  }

  range = (try @heaps.last()).key
  edit heap = @heaps.get(range) else panic("the last key is in the map")
  worst = heap.pop(is_worse)
  if heap.is_empty() {
    spec entries = @heaps.entries()
    prove entries.size > 0 and entries[entries.size - 1].key == range
    prove entries[entries.size - 1].value.items().size == 0
    _ = @heaps.pop_last()
    prove identical(@heaps.entries(), entries[..entries.size - 1])
  }

  worst
}

pub fn RegionHeap.visit(self, visitor: fn(Region)) {
  for entry in @heaps.iter() {
    for region in entry.value.unordered() { visitor(region) }
  }
}
