// A bound on the mean size of a product in a box, which needs no samples.
import ./bell { Parabola }
import ./blind_spots { sum_at_peak }
import ./divergence
import ./factor { Axes, Factor, Factors, pole_axes }
import ./geometry { Edges, Side }

// It multiplies the most that each factor can be. A pole has no such limit, so think of each axis
// as running from t = 0 to 1. The poles together are then at most their sizes at t = 1, times
// t^(margin - 1) for each of their axes, and the mean of that is 1 / margin.
//
// It returns the bound times `volume`, since beside a pole the bound alone may overflow. The answer
// is infinite if doubles can't hold it.
pub fn ceiling(factors: Factors, edges: [Edges], volume: F64) -> F64 {
  from_zero = Axes.matching(edges, side => side.low == 0.0)
  margin = divergence.margin(factors, from_zero)

  // Under that weighting, the mean of |ln t|^n is at most (n / margin)^n.
  depth = F64(factors.count(factor => factor.integrand is :log)) / margin
  var log = volume.ln() - F64(pole_axes(factors, from_zero).size()) * margin.ln()
  var log_of_bell = 0.0
  for factor in factors {
    own = factor.axes.pick(edges)
    most = match factor.integrand {
      :cosine(_) => 0.0
      :log => largest_log(own, depth).ln()
      _ if factor.has_pole(from_zero) => log_at(factor, narrowest(own))
      else => log_at(factor, sum_at_peak(factor.integrand, own) else panic("it has a peak"))
    }

    if bell.is_part(factor) { log_of_bell += most } else { log += most }
  }

  // The bell's own top is lower than its factors' together, unless a wide box's rounding swamps it.
  log += log_of_bell.min_ignoring_nan(top_of_bell(factors, edges))
  if log.is_nan() { F64.infinity() } else { log.exp() }
}

fn top_of_bell(factors: [Factor], edges: [Edges]) -> F64 {
  var top = 0.0
  for axis, side in edges {
    middle = side.low + (side.high - side.low) / 2.0
    half_width = max(middle - side.low, side.high - middle)
    top += Parabola.of(factors, axis, Side { middle, half_width }).top()
  }

  top
}

fn log_at(factor: Factor, sum: F64) -> F64 {
  var sums = [sum], signs = [1.0]
  factor.integrand.log_shape(edit sums, edit signs)
  sums[0]
}

// In a box that starts from 0, the coordinates add up to at least this times their largest t.
fn narrowest(edges: [Edges]) -> F64 {
  edges.map(side => side.high).min() else panic("a factor has an axis")
}

// The largest |ln s|, where `depth` stands in for |ln t| if s reaches 0.
fn largest_log(edges: [Edges], depth: F64) -> F64 {
  sum = Edges.sum(edges)
  if sum.low > 0.0 { return max(sum.low.ln().abs(), sum.high.ln().abs()) }
  max(narrowest(edges).ln().abs(), sum.high.ln().abs()) + depth
}
