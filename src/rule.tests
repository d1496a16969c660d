fn estimate_of(integrand: Integrand, box: [Side]) -> Estimate {
  var samples = List<F64>()
  estimate(integrand, box, edit samples)
}

// No two sides are alike, so that mixing up two axes changes the answer.
fn uneven_box(dimensions: Size) -> List<Side> {
  List.filled_by(dimensions, i => Side { middle: 1.0 + F64(i), half_width: 0.9 + 0.8 * F64(i) })
}

// The mean of (start + x1 + x2 + …)^degree, integrated one axis at a time.
fn mean_of_power(degree: Int, box: [Side], start: F64) -> F64 {
  side = box.first() else return start.powi(degree)
  above = mean_of_power(degree + 1, box[1..], start + side.middle + side.half_width)
  below = mean_of_power(degree + 1, box[1..], start + side.middle - side.half_width)
  (above - below) / (F64(degree + 1) * 2.0 * side.half_width)
}

test "each rule is exact up to its degree" {
  dimensions = each(1..=5)
  (better, rougher) = if dimensions == 1 { (23, 13) } else { (7, 5) }
  box = uneven_box(dimensions)
  for degree in 0..=better {
    found = estimate_of(:power(F64(degree)), box)
    exact = mean_of_power(degree, box, 0.0)
    expect found.mean.is_near(exact, 1e-13 * exact)
    expect (found.gap <= 1e-13 * exact) == (degree <= rougher)
  }
}

test is_exact {
  :power(0.0)       => true
  :power(7.0)       => true
  :power(8.0)       => false
  :power(2.5)       => false
  :power(-1.0)      => false
  :exponential(1.0) => false
}

test "sample_count is the number of evaluations that are made" {
  var samples = List<F64>()
  for dimensions in 1..=max_dimensions {
    _ = estimate(:lorentzian(0.0, 1.0), uneven_box(dimensions), edit samples)
    expect samples.size == sample_count(dimensions)
  }
}

expect (outer_offset / inner_offset).powi(2).is_near(bend_ratio, 1e-14)

fn roughest_axis_of(integrand: Integrand, box: [Side]) -> Size {
  var samples = List<F64>()
  _ = estimate(integrand, box, edit samples)
  roughest_axis(box, samples)
}

test "the roughest axis is chosen over a wider one, and a tie goes to the widest" {
  box = [Side { middle: 0.74, half_width: 0.11 }, Side { middle: 0.0, half_width: 0.1 }]
  expect roughest_axis_of(:gaussian(0.0, 1.0), box) == 1
  expect roughest_axis_of(:power(2.0), uneven_box(3)) == 2
}

test "the lowest and highest samples are found" {
  found = estimate_of(:power(1.0), [Side { middle: 2.0, half_width: 1.0 }])
  expect found.lowest.is_near(1.00854, 1e-5) and found.highest.is_near(2.99146, 1e-5)
}
