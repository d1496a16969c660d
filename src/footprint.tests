import random
import ./cell
import ./term { max_dimensions }

test "the halves' footprints add up to their parent's, and neither can stand in for the other" (
  seed: Int,
) {
  var rng = random.new(seed)
  dimensions = rng.between(1, max_dimensions)
  share_of_upper = rng.choice([0.0, 0.5, 1.0]) else 0.0
  var place = Cell.whole(dimensions)
  loop {
    axis = rng.below(dimensions)
    if not place.can_halve(axis) { break }
    (lower, upper) = place.halves(axis)
    expect of(lower) +% of(upper) == of(place) and of(lower) != of(upper)
    place = if rng.chance(share_of_upper) { upper } else { lower }
  }
}

test "no two small cells have one footprint, even if they only swap their axes" {
  spans = [0, 1, 2, 3, 4].flat_map(depth => List.filled_by(1 << depth, numerator => cell.Span {
    numerator,
    depth,
  }))

  var seen = Set<u64>()
  for x in spans {
    for y in spans {
      for z in spans { seen.add(of(Cell.of([x, y, z]))) }
    }
  }

  expect seen.size == spans.size.pow(3)
}
