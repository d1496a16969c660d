// The rules, applied to a product. Its factors are multiplied by adding their logarithms, so one
// that's too small or too large for a double loses nothing if the others make up for it.
import ./factor { Factor }
import ./floats { larger }
import ./geometry { Side }
import ./rule { Differences, Estimate }
import ./term { max_dimensions }

// The rules differ on x²y²z², which has no fourth differences. So an axis is also rough by this
// share of its second difference times those of each two other axes.
const share_of_triples = 0.1

// A second difference alone chooses the axis only if the rest is no more than rounding.
const share_of_second = 1e-6

// Each list has an item for each of the rule's points, and is kept so that no call allocates.
pub type ProductRule {
  pub readonly samples: List<F64> = [],  // The product's values in the latest box.
  logs: List<F64> = [],                  // The logarithms of their sizes.
  slips: List<F64> = [],                 // How far those may be from the truth.
  sums: List<F64> = [],                  // For one factor at a time.
}

pub fn ProductRule.new() -> ProductRule { ProductRule {} }

pub fn ProductRule.estimate(edit self, factors: [Factor], box: [Side]) -> Estimate {
  require 1 <= box.size <= max_dimensions

  count = rule.sample_count(box.size)
  refill(edit @samples, count, 1.0)
  refill(edit @logs, count, 0.0)
  refill(edit @slips, count, 0.0)
  for factor in factors { @multiply_by(factor, box) }
  exponentiate(edit @samples, @logs)
  rule.weigh(box.size, @samples)
}

fn refill(edit list: List<F64>, size: Size, value: F64) {
  list.clear()
  list.grow_to(size, value)
}

// Until the last factor is in, `samples` holds only signs.
fn ProductRule.multiply_by(edit self, factor: Factor, box: [Side]) {
  // An axis that the factor doesn't use shrinks to the point that adds nothing to its sums.
  var own = [Side { middle: factor.integrand.origin(), half_width: 0.0 }; max_dimensions]
  for axis, side in box {
    if factor.axes.has(axis) { own[axis] = side }
  }

  rule.sum_parts(factor.integrand, own[..box.size], edit @sums)
  factor.integrand.log_shape(edit @sums, edit @samples)
  for i, log in @sums {
    @logs[i] += log
    @slips[i] += factor.integrand.slip(log)
  }
}

simd fn exponentiate(edit signs: [F64], logs: [F64]) {
  require signs.size == logs.size

  for i in 0..signs.size { signs[i] *= logs[i].exp() }
}

// The axis along which halving should help most, in the latest box. Unlike a plain term's, it never
// falls back on the widest. The product may be constant along that one, and its axes may have
// different units.
pub fn ProductRule.roughest_axis(self, dimensions: Size) -> Size {
  if dimensions == 1 { return 0 }

  var along = [Differences { first: 0.0, second: 0.0, fourth: 0.0 }; max_dimensions]
  var seconds = 0.0, pairs = 0.0  // The sums of the second differences, and of each pair's product.
  for axis in 0..dimensions {
    along[axis] = @shape_along(axis, dimensions)
    pairs += along[axis].second * seconds
    seconds += along[axis].second
  }

  var roughest = 0, most = 0.0
  for axis, own in along[..dimensions] {
    other_pairs = pairs - own.second * (seconds - own.second)
    roughness = own.fourth + own.second * (share_of_triples * other_pairs + share_of_second)
    if roughness > most { (roughest, most) = (axis, roughness) }
  }

  roughest
}

// The differences on an axis's line through the center, as shares of the largest sample there.
// That takes out the factors on other axes, any of which may be 0 at the center, as ln 1 is.
inline fn ProductRule.shape_along(self, axis: Size, dimensions: Size) -> Differences {
  line = rule.line_along(axis, dimensions)
  var largest = 0.0
  for i in line { largest = larger(largest, @samples[i].abs()) }
  if largest >= F64.smallest_normal() { return Differences.of(line, i => @samples[i] / largest) }

  // Samples that have underflowed still have their signs and logarithms.
  var top = @logs[line[0]]
  for i in line { top = larger(top, @logs[i]) }
  Differences.of(line, i => (@logs[i] - top).exp().copysign(@samples[i]))
}

// The most that any sample lost by a factor's underflow, or by the rounding of the logarithms.
pub fn ProductRule.worst_loss(self) -> F64 {
  var worst = 0.0
  for i, slip in @slips {
    loss = if slip < 1.0 { slip * @samples[i].abs() } else { (@logs[i] + slip).exp() }
    if loss > worst { worst = loss }  // A logarithm of minus infinity gives NaN, and loses nothing.
  }

  worst
}

// About how much the product changes across the box along one axis.
pub fn ProductRule.change_along(self, axis: Size, dimensions: Size, estimate: Estimate) -> F64 {
  if dimensions == 1 { return estimate.highest - estimate.lowest }

  along = Differences.of(rule.line_along(axis, dimensions), i => @samples[i])
  along.first + along.second
}
