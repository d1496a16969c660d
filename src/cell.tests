test "halving changes one axis, and halves the volume" {
  (lower, upper) = Cell.whole(2).halves(1)
  expect lower.spans == [Span { numerator: 0, depth: 0 }, Span { numerator: 0, depth: 1 }]
  expect upper.spans == [Span { numerator: 0, depth: 0 }, Span { numerator: 1, depth: 1 }]
  expect upper.spans[1].middle() == 0.75 and upper.spans[1].half_width() == 0.25
  expect lower.volume() == 0.5 and upper.volume() == 0.5
}

test "halving toward 1 stops while the middle is still exact" {
  var cell = Cell.whole(1)
  while cell.can_halve(0) { cell = cell.halves(0).1 }
  expect cell.spans[0].depth == 52
  expect 1.0 - cell.spans[0].middle() == cell.spans[0].half_width()
}

test "halving toward 0 stops while the volume is still exact" {
  var cell = Cell.whole(3), axis = 0
  while cell.can_halve(axis) {
    cell = cell.halves(axis).0
    axis = (axis + 1) % 3
  }

  expect cell.volume().ldexp(1000) == 1.0
}

test "a span's middle and half-width lead exactly to its ends" (bits: u64) {
  depth = each(0, 1, 30, 52, 53, max_halvings)
  span = Span { numerator: Int(bits % (u64(1) << min(depth, 52))), depth }
  expect (span.middle() - span.half_width()).ldexp(depth) == F64(span.numerator)
  expect (span.middle() + span.half_width()).ldexp(depth) == F64(span.numerator + 1)
}
