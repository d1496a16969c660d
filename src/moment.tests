import random
import ./term { max_dimensions }

test "the halves' moments add up to their parent's, and neither can stand in for the other" (
  seed: Int,
) {
  var rng = random.new(seed)
  dimensions = rng.between(1, max_dimensions)
  share_of_upper = rng.choice([0.0, 0.5, 1.0]) else 0.0
  var place = Cell.whole(dimensions)
  loop {
    axis = rng.below(dimensions)
    if not place.can_halve(axis) { break }
    (lower, upper) = place.halves(axis)
    expect add(of(lower), of(upper)) == of(place) and of(lower) != of(upper)
    place = if rng.chance(share_of_upper) { upper } else { lower }
  }
}

test "a half along the wrong axis has another moment" {
  whole = Cell.whole(max_dimensions)
  lowers = List.filled_by(max_dimensions, axis => of(whole.halves(axis).0))
  uppers = List.filled_by(max_dimensions, axis => of(whole.halves(axis).1))
  expect Set.of(lowers + uppers).size == 2 * max_dimensions
}
