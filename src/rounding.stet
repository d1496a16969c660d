// The limits of doubles: how narrow a side can get, and how much error rounding alone may cause.
import ./geometry { Side }
import ./product_rule { ProductRule }
import ./rule { Estimate }
import ./term { Bounds }

// A side is halved only while its half-width is this many times a coordinate's rounding error.
// Below that, a rule's points would start to fall on each other.
const min_resolution = 256.0

// How far rounding may move a sample along this side.
fn coordinate_error(side: Side, bounds: Bounds) -> F64 {
  reach = max(side.middle.abs(), side.middle - bounds.low) + side.half_width
  max(F64.epsilon() * reach, F64.smallest_normal())
}

pub inline fn is_wide_enough(side: Side, bounds: Bounds) -> Bool {
  side.half_width > min_resolution * coordinate_error(side, bounds)
}

// A length that's large beside the rounding of any coordinate within these bounds.
pub inline fn resolution(bounds: Bounds) -> F64 {
  width = bounds.high - bounds.low
  min_resolution * max(
    coordinate_error(Side { middle: bounds.low, half_width: width }, bounds),
    coordinate_error(Side { middle: bounds.high, half_width: width }, bounds),
  )
}

// A depth down to which every span within these bounds is wide enough to halve, or else -1.
pub fn resolvable_depth(bounds: Bounds) -> Int {
  for depth in 0..52 {
    if (bounds.high - bounds.low).ldexp(-depth - 1) <= resolution(bounds) { return depth - 1 }
  }

  panic("rounding is at least an epsilon of the width")
}

// The error that rounding alone may put in a plain term's mean. Part comes from adding up the
// samples, and part from taking them in slightly wrong places, which matters on a steep slope.
pub fn plain_noise(estimate: Estimate, box: [Side], domain: [Bounds]) -> F64 {
  var shift = 0.0, width = 0.0
  for axis, side in box {
    shift += coordinate_error(side, domain[axis])
    width += side.half_width
  }

  noise_of_sums(estimate, box) + (estimate.highest - estimate.lowest) * (shift / width)
}

// The same for a product. Its boxes can be far narrower along one axis than another, so it takes
// each axis's slope by itself.
pub fn product_noise(
  product: ProductRule,
  estimate: Estimate,
  box: [Side],
  domain: [Bounds],
) -> F64 {
  var noise = noise_of_sums(estimate, box) + F64(box.size) * product.worst_loss()
  for axis, side in box {
    shift = coordinate_error(side, domain[axis])
    noise += product.change_along(axis, box.size, estimate) * (shift / side.half_width)
  }

  noise
}

inline fn noise_of_sums(estimate: Estimate, box: [Side]) -> F64 {
  16.0 * F64(box.size) * F64.epsilon() * estimate.largest()
}

// Below this a sample, or a mean times a cell's volume, loses its digits or comes to 0. So no
// region's error is less, before it's scaled by its term's weight and volume.
pub const underflow = F64.smallest_normal()

// Scaling can underflow too, and take a region's error to 0 along with its value's digits. That
// would meet any relative tolerance, so there the error stays at least the smallest double.
pub inline fn least_noise(scale: F64, is_relative: Bool) -> F64 {
  if not is_relative or scale == 0.0 { return underflow }
  underflow * max(1.0, F64.epsilon() / scale.abs())
}
