test "a relative tolerance is a part of the total's size, unless the absolute one is larger" {
  total = each(8.0, -8.0)
  expect Goal { relative: 0.25 }.tolerance_for(total) == 2.0
  expect Goal { tolerance: 1.0, relative: 0.25 }.tolerance_for(total) == 2.0
  expect Goal { tolerance: 3.0, relative: 0.25 }.tolerance_for(total) == 3.0
  expect Goal { tolerance: 1.0 }.tolerance_for(total) == 1.0
  expect Goal { relative: 0.25 }.tolerance_for(0.0) == 0.0
}
