// Turns a rule's estimate into a region's value, its error and the axis to halve it on. A plain
// term and a product each have their own policy for when the gap between the rules can be trusted.
import ./blind_spots
import ./ceiling { ceiling }
import ./factor { Axes, Factors }
import ./geometry { Site, widest_axis }
import ./integrand { Integrand }
import ./product_rule { ProductRule }
import ./region { max_magnitude }
import ./rounding { is_wide_enough, least_noise, plain_noise, product_noise }
import ./rule { Estimate }
import ./steepness { Profile }
import ./term { Term }

// What a region's own samples show. The value and the error are weighted, as a Region's are.
pub data Finding {
  value: F64,
  error: F64,
  axis: u8?,               // Where halving should help most, or none if it's too narrow there.
  is_only_rounding: Bool,  // Its rules agreed to the last digits.
}

pub inline fn Finding.is_in_range(self) -> Bool {
  @value.abs() <= max_magnitude and @error <= max_magnitude
}

pub inline fn Finding.of_plain(
  integrand: Integrand,
  site: Site,
  estimate: Estimate,
  samples: [F64],
  scale: Scale,
) -> Finding {
  (box, volume) = (site.box(), site.cell.volume())
  (error, axis) = match blind_spots.check(integrand, box, site.edges(), estimate) {
    :seen(error) => (error, rule.roughest_axis(box, samples))
    :unseen(bound) => (bound, widest_axis(box))
  }

  var share = Share {
    value: estimate.mean * volume,
    error: error * volume,
    noise: plain_noise(estimate, box, site.domain) * volume,
  }

  if not rule.is_exact(integrand) { share.distrust_if_whole(site, estimate) }
  share.scaled(scale, if_halvable(site, axis))
}

pub fn Finding.of_product(
  factors: Factors,
  site: Site,
  estimate: Estimate,
  product: ProductRule,
  scale: Scale,
) -> Finding {
  (box, volume) = (site.box(), site.cell.volume())
  profile = Profile.of(factors, box, site.edges())
  unseen = profile.unseen_axis(box)

  // Halving along one factor's axis doesn't check another's rules. So along the axes that have
  // never been halved, the error is at least what their steepness makes likely.
  unchecked = profile.along(Axes.matching(site.cell.spans, span => span.depth == 0))
  likely = unchecked.steepness().likely_error() * estimate.largest()
  (error, axis) = match unseen {
    some(axis) => (ceiling(factors, site.edges(), volume) + estimate.mean.abs() * volume, axis)
    none if likely > estimate.gap => (likely * volume, unchecked.steepest_axis())
    none => (estimate.gap * volume, product.roughest_axis(box.size))
  }

  var share = Share {
    value: estimate.mean * volume,
    error,
    noise: product_noise(product, estimate, box, site.domain) * volume,
  }

  share.distrust_if_whole(site, estimate)
  finding = share.scaled(scale, if_halvable(site, axis))
  if unseen is none { finding } else { finding.with_ceiling_in_range(scale) }
}

// In a wide box a product's ceiling can be far above any of its values, until halving lowers it.
fn Finding.with_ceiling_in_range(self, scale: Scale) -> Finding {
  if @axis is none or @error <= max_magnitude { return self }
  Finding { ..self, error: if scale.factor == 0.0 { 0.0 } else { max_magnitude } }
}

inline fn if_halvable(site: Site, axis: Size) -> u8? {
  can_halve = site.cell.can_halve(axis) and is_wide_enough(site.box()[axis], site.domain[axis])
  if can_halve { u8(axis) } else { none }
}

// What a cell adds to the function's mean over its whole domain. So each of these is an amount for
// the box's mean, times the cell's volume. Near a singularity the mean is huge and the volume tiny,
// which is why those are multiplied before the term's scale comes in.
data Share {
  value: F64,
  error: F64,  // Apart from rounding.
  noise: F64,  // The error that rounding alone may cause.
}

// A whole domain has no parent to be compared with, so its rules' agreement isn't trusted.
inline fn Share.distrust_if_whole(edit self, site: Site, estimate: Estimate) {
  if site.cell.is_whole() { @error = max(@error, estimate.spread() * site.cell.volume()) }
}

// How a term's shares enter the weighted sum.
pub type Scale {
  factor: F64,       // The weight times the domain's volume.
  least_noise: F64,  // No share counts as more accurate than this.
}

pub inline fn Scale.of(term: Term, is_relative: Bool) -> Scale {
  factor = term.scale()
  Scale { factor, least_noise: least_noise(factor, is_relative) }
}

inline fn Share.scaled(self, scale: Scale, axis: u8?) -> Finding {
  noise = max(@noise, scale.least_noise)
  Finding {
    value: @value * scale.factor,
    error: max(@error, noise) * scale.factor.abs(),
    axis,
    is_only_rounding: @error <= noise,
  }
}
