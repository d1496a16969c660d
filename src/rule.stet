// Integration rules on one box. Each is a pair of rules that share their samples, and the gap
// between the two estimates the error: Gauss-Kronrod with 7 and 15 points in one dimension, and
// Genz-Malik of degrees 5 and 7 in more.
import math
import ./geometry { Side, widest_axis }
import ./integrand { Integrand }
import ./term { max_dimensions }

pub data Estimate {
  mean: F64,     // The function's mean over the box, by the better rule.
  gap: F64,      // How far the other rule's mean is from that.
  lowest: F64,   // The lowest sample.
  highest: F64,  // The highest sample.
}

// How far the furthest sample is from the mean. This bounds the mean's error, so long as the true
// mean is between the lowest sample and the highest.
pub fn Estimate.spread(self) -> F64 { max(@highest - @mean, @mean - @lowest) }

pub fn Estimate.largest(self) -> F64 { max(@lowest.abs(), @highest.abs()) }

// Whether the function is a polynomial whose mean the better rule gets exactly, on any box.
pub fn is_exact(integrand: Integrand) -> Bool {
  integrand is :power(degree) and 0.0 <= degree <= 7.0 and degree == degree.floor()
}

// How many times a rule evaluates the function.
pub fn sample_count(dimensions: Size) -> Size {
  require 1 <= dimensions <= max_dimensions

  if dimensions == 1 { 15 } else { (1 << dimensions) + 2 * dimensions * (dimensions + 1) + 1 }
}

// Leaves the function's values in `samples`, which the caller keeps so that no call allocates.
pub fn estimate(integrand: Integrand, box: [Side], edit samples: List<F64>) -> Estimate {
  require 1 <= box.size <= max_dimensions

  sum_parts(integrand, box, edit samples)
  integrand.shape(edit samples)
  weigh(box.size, samples)
}

// Sets `sums` to the sum of the function's parts at each of the rule's points.
pub inline fn sum_parts(integrand: Integrand, box: [Side], edit sums: List<F64>) {
  sums.clear()
  if box is [side] {
    add_kronrod_points(integrand, side, edit sums)
  } else {
    add_genz_malik_points(integrand, box, edit sums)
  }
}

// Applies the rules to a value for each point, in the order that `sum_parts` gives them.
pub inline fn weigh(dimensions: Size, samples: [F64]) -> Estimate {
  if dimensions == 1 { gauss_kronrod(samples) } else { genz_malik(dimensions, samples) }
}

// The parts at the two points that are `offset` half-widths from the side's middle.
inline fn parts_at(integrand: Integrand, side: Side, offset: F64) -> [F64; 2] {
  reach = offset * side.half_width
  [integrand.part(side.middle - reach), integrand.part(side.middle + reach)]
}

data Node { offset: F64, kronrod: F64, gauss: F64 = 0.0 }

const middle_node = Node { offset: 0.0, kronrod: 0.209482141084727828, gauss: 0.417959183673469388 }

const paired_nodes = [
  Node { offset: 0.991455371120812639, kronrod: 0.022935322010529225 },
  Node { offset: 0.949107912342758525, kronrod: 0.063092092629978553, gauss: 0.129484966168869693 },
  Node { offset: 0.864864423359769073, kronrod: 0.104790010322250184 },
  Node { offset: 0.741531185599394440, kronrod: 0.140653259715525919, gauss: 0.279705391489276668 },
  Node { offset: 0.586087235467691130, kronrod: 0.169004726639267903 },
  Node { offset: 0.405845151377397167, kronrod: 0.190350578064785410, gauss: 0.381830050505118945 },
  Node { offset: 0.207784955007898468, kronrod: 0.204432940075298892 },
]

fn add_kronrod_points(integrand: Integrand, side: Side, edit sums: List<F64>) {
  sums.push(integrand.part(side.middle))
  for node in paired_nodes { sums.extend(parts_at(integrand, side, node.offset)) }
}

fn gauss_kronrod(samples: [F64]) -> Estimate {
  var kronrod = middle_node.kronrod * samples[0], gauss = middle_node.gauss * samples[0]
  for i, node in paired_nodes {
    pair = samples[2 * i + 1] + samples[2 * i + 2]
    kronrod += node.kronrod * pair
    gauss += node.gauss * pair
  }

  // Each rule's weights add up to 2.
  Estimate.of(samples, kronrod / 2.0, gauss / 2.0)
}

pub const inner_offset = F64(9.0 / 70.0).sqrt()
pub const outer_offset = F64(9.0 / 10.0).sqrt()
pub const corner_offset = F64(9.0 / 19.0).sqrt()

// Where each kind of Genz and Malik's samples starts in the list. The corners come first, and the
// inner and the outer samples have two for each axis.
data Positions { center: Size, inner: Size, outer: Size, planes: Size }

inline fn Positions.of(dimensions: Size) -> Positions {
  require 2 <= dimensions <= max_dimensions

  center = 1 << dimensions
  inner = center + 1
  Positions { center, inner, outer: inner + 2 * dimensions, planes: inner + 4 * dimensions }
}

// Adds them in the order of their Positions.
fn add_genz_malik_points(integrand: Integrand, box: [Side], edit sums: List<F64>) {
  var buffer = [0.0; max_dimensions]
  for axis, side in box { buffer[axis] = integrand.part(side.middle) }
  middles = buffer[..box.size]

  add_corners(integrand, box, edit sums)
  sums.push(math.sum(middles))
  add_axis_points(integrand, box, middles, inner_offset, edit sums)
  add_axis_points(integrand, box, middles, outer_offset, edit sums)
  add_plane_points(integrand, box, middles, edit sums)
}

// From Genz and Malik, "An adaptive algorithm for numerical integration over an N-dimensional
// rectangular region", 1980.
fn genz_malik(dimensions: Size, samples: [F64]) -> Estimate {
  at = Positions.of(dimensions)
  corner_mean = math.sum(samples[..at.center]) / F64(at.center)
  center = samples[at.center]
  inner_sum = math.sum(samples[at.inner..at.outer])
  outer_sum = math.sum(samples[at.outer..at.planes])
  plane_sum = math.sum(samples[at.planes..])

  n = F64(dimensions)
  degree_7 = (12824.0 - 9120.0 * n + 400.0 * n * n) * center
    + 2940.0 * inner_sum
    + (1820.0 - 400.0 * n) * outer_sum
    + 200.0 * plane_sum
    + 6859.0 * corner_mean
  degree_5 = (1458.0 - 1900.0 * n + 100.0 * n * n) * center
    + 735.0 * inner_sum
    + (265.0 - 100.0 * n) * outer_sum
    + 50.0 * plane_sum
  Estimate.of(samples, degree_7 / 19683.0, degree_5 / 1458.0)
}

// Starts the list with the 2^n points that are off center on every axis. Each axis doubles it.
fn add_corners(integrand: Integrand, box: [Side], edit sums: List<F64>) {
  require sums.is_empty()

  sums.grow_to(1 << box.size, 0.0)
  for axis, side in box {
    [below, above] = parts_at(integrand, side, corner_offset)
    done = 1 << axis
    for i in 0..done {
      sums[done + i] = sums[i] + above
      sums[i] += below
    }
  }
}

// Adds the two points on each axis that are `offset` from the center.
fn add_axis_points(
  integrand: Integrand,
  box: [Side],
  middles: [F64],
  offset: F64,
  edit sums: List<F64>,
) {
  for axis, side in box {
    // Subtracting this axis from the center's sum would lose small parts beside a large one.
    others = math.sum(middles[..axis]) + math.sum(middles[axis + 1..])
    for part in parts_at(integrand, side, offset) { sums.push(others + part) }
  }
}

// Adds the four points that are off center on each pair of axes.
fn add_plane_points(integrand: Integrand, box: [Side], middles: [F64], edit sums: List<F64>) {
  var parts = [[0.0; 2]; max_dimensions]
  for axis, side in box { parts[axis] = parts_at(integrand, side, outer_offset) }

  for first in 0..box.size {
    var earlier = math.sum(middles[..first])
    for second in first + 1..box.size {
      others = earlier + math.sum(middles[second + 1..])
      ([a, b], [c, d]) = (parts[first], parts[second])
      sums.extend([others + a + c, others + a + d, others + b + c, others + b + d])
      earlier += middles[second]
    }
  }
}

simd fn Estimate.of(samples: [F64], mean: F64, rougher_mean: F64) -> Estimate {
  var lowest = samples[0], highest = samples[0]
  for sample in samples {
    if sample < lowest { lowest = sample }
    if sample > highest { highest = sample }
  }

  Estimate { mean, gap: (mean - rougher_mean).abs(), lowest, highest }
}

// Which samples are on one axis's line through the center: that one, the inner two and the outer
// two.
pub inline fn line_along(axis: Size, dimensions: Size) -> [Size; 5] {
  at = Positions.of(dimensions)
  (inner, outer) = (at.inner + 2 * axis, at.outer + 2 * axis)
  [at.center, inner, inner + 1, outer, outer + 1]
}

// This is (outer_offset / inner_offset)², so a parabola bends this many times as much between the
// outer samples as between the inner ones. What's left over is of the fourth degree or higher.
pub const bend_ratio = 7.0

// How the samples change along such a line.
pub data Differences { first: F64, second: F64, fourth: F64 }

pub inline fn Differences.of(line: [Size; 5], sample: fn(Size) -> F64) -> Differences {
  (center, below, above) = (sample(line[0]), sample(line[3]), sample(line[4]))
  inner_bend = sample(line[1]) + sample(line[2]) - 2.0 * center
  outer_bend = below + above - 2.0 * center
  Differences {
    first: (above - below).abs(),
    second: outer_bend.abs(),
    fourth: (inner_bend - outer_bend / bend_ratio).abs(),
  }
}

// The axis along which halving should help a plain term most. That's the one with the largest
// fourth difference, or the widest if no other beats it by more than rounding could.
pub fn roughest_axis(box: [Side], samples: [F64]) -> Size {
  if box.size == 1 { return 0 }

  var roughness = [0.0; max_dimensions], noise = 0.0
  for axis in 0..box.size {
    line = line_along(axis, box.size)
    roughness[axis] = Differences.of(line, i => samples[i]).fourth
    noise += 16.0 * F64.epsilon() * (samples[line[3]].abs() + samples[line[4]].abs())
  }

  var roughest = widest_axis(box)
  for axis in 0..box.size {
    if roughness[axis] > roughness[roughest] + noise { roughest = axis }
  }

  roughest
}
