// Why each region of a pile's row is either halved or deferred, and never both.
part of worker

spec fn is_deferred(pile: Pile, start: Int, done: u32, k: rows.Lane) -> Bool {
  start + k < pile.size() and not rows.has_lane(done, k)
}

// The coverage of the row's deferred regions, in the lanes before `end`.
spec fn coverage_of_deferred(pile: Pile, start: Int, done: u32, end: Int, spot: Spot) -> Int {
  if not 0 < end <= lanes { return 0 }
  last = if is_deferred(pile, start, done, end - 1) {
    pile.layout.coverage(pile.item(start + end - 1), spot)
  } else {
    0
  }

  coverage_of_deferred(pile, start, done, end - 1, spot) + last
}

proof fn none_deferred(pile: Pile, start: Int, done: u32, end: Int) {
  require every k in 0..lanes { not is_deferred(pile, start, done, k) }
  claim every spot: Spot { coverage_of_deferred(pile, start, done, end, spot) == 0 }

  if end > 0 { none_deferred(pile, start, done, end - 1) }
}

proof fn halved_or_deferred(
  whole: Pile,
  start: Int,
  done: u32,
  lower: packing.PackedRow,
  upper: packing.PackedRow,
  end: Int,
  spot: Spot,
) {
  require 0 <= start < whole.size(), 0 <= end <= lanes
  require every k in 0..lanes {
    if rows.has_lane(done, k) {
      start + k < whole.size()
        and whole.layout.are_halves(whole.item(start + k), lower.get(k), upper.get(k))
    }
  }

  claim whole.coverage_before(start, spot)
      + whole.layout.coverage_of_lanes(lower, done, end, spot)
      + whole.layout.coverage_of_lanes(upper, done, end, spot)
      + coverage_of_deferred(whole, start, done, end, spot)
    == whole.coverage_before(min(start + end, whole.size()), spot)

  if end > 0 {
    k = end - 1
    halved_or_deferred(whole, start, done, lower, upper, k, spot)
    pile.one_more_item(whole, start + k, spot)
    if rows.has_lane(done, k) {
      packing.halves_cover_once(
        whole.layout,
        whole.item(start + k),
        lower.get(k),
        upper.get(k),
        spot,
      )
    }
  }
}
