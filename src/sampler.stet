// Measures and halves regions one at a time, whatever their term is.
import ./blind_spots
import ./ceiling { ceiling }
import ./cell { Cell }
import ./factor { Axes }
import ./geometry { Edges, Side, widest_axis }
import ./integrand { Integrand }
import ./product_rule { ProductRule }
import ./region { Region, max_magnitude }
import ./rounding { is_wide_enough, least_noise, plain_noise, product_noise }
import ./rule
import ./steepness { Profile }
import ./term { Bounds, Term, max_dimensions }

// Each half's error includes this share of the change that halving made to the value.
pub const share_of_change = 0.25

// The term on this line has values that doubles can't hold.
pub data OutOfRange { line: Size }

// Each thread has its own.
pub type Sampler {
  terms: [Term],
  is_relative: Bool,  // Whether the run has a relative tolerance.
  samples: List<F64> = [],
  product: ProductRule = ProductRule(),
  pub readonly evaluations: Int = 0,
}

pub fn Sampler.new(terms: [Term], is_relative: Bool = false) -> Sampler {
  Sampler { terms, is_relative }
}

// Returns one region for each term, which covers its whole domain.
pub fn Sampler.whole_domains(edit self) -> List<Region> {
  claim if succeeds { result.size == @terms.size }
  claim if succeeds {
    every term, region in result {
      region.term == term and region.cell == Cell.whole(@terms[term].domain.size)
    }
  }

  var regions = List<Region>()
  for term in 0..@terms.size {
    regions.push(@measure(term, Cell.whole(@terms[term].domain.size)).with_doubt(0.0))
  }

  regions
}

pub fn Sampler.halve(edit self, take region: Region) -> (Region, Region) {
  // The halves cover the region exactly once, in the same term's domain.
  claim if succeeds {
    result.0.term == old region.term and result.1.term == old region.term
  }

  claim if succeeds {
    every point: [cell.Fraction] {
      Int(result.0.cell.holds(point)) + Int(result.1.cell.holds(point))
        == Int((old region.cell).holds(point))
    }
  }

  axis = region.axis else panic("a settled region isn't halved")
  (term, value) = (region.term, region.value)
  cells = region.into_cell().halves(axis)
  (lower, upper) = (@measure(term, take cells.0), @measure(term, take cells.1))

  // A pair of rules can agree by accident, so the halves are also compared with their parent.
  doubt = share_of_change * (lower.region.value + upper.region.value - value).abs()
  (lower.with_doubt(doubt), upper.with_doubt(doubt))
}

// A region as its own samples show it, before it's compared with its parent.
data Measured {
  region: Region,
  is_only_rounding: Bool,  // Its rules agreed to the last digits.
}

// The region settles if the doubt is only rounding too.
fn Measured.with_doubt(take self, doubt: F64) -> Region {
  var region = take @region
  if @is_only_rounding and doubt <= region.error {
    region.settle()
  } else {
    region.raise_error_to(region.error + doubt)
  }

  region
}

fn Sampler.measure(edit self, index: Size, take place: Cell) -> Measured {
  claim if succeeds {
    result.region.term == index and result.region.cell == old place
  }

  // The one box that's sampled is the cell's.
  claim rule.estimate.calls.size + ProductRule.estimate.calls.size == 1
  claim before rule.estimate(_, box, _) { is_box_of(old place, (old @terms)[index].domain, box) }
  claim before ProductRule.estimate(_, _, box) {
    is_box_of(old place, (old @terms)[index].domain, box)
  }

  term = @terms[index]
  var sides = [Side { middle: 0.0, half_width: 0.0 }; max_dimensions]
  var edges = [Edges { low: 0.0, high: 0.0 }; max_dimensions]
  for axis, bounds in term.domain {
    (width, span) = (bounds.high - bounds.low, place.spans[axis])
    sides[axis] = Side {
      middle: bounds.low + width * span.middle(),
      half_width: width * span.half_width(),
    }

    edges[axis] = Edges.of(span, bounds)
  }

  box = sides[..term.domain.size]
  Finding { mean, gap, rounding, axis, is_ceiling } = match term.plain_integrand() {
    some(integrand) => @sample_plain(integrand, term.domain, place, box, edges[..box.size])
    none => @sample_product(term, place, box, edges[..box.size])
  }

  can_halve = place.can_halve(axis) and is_wide_enough(box[axis], term.domain[axis])

  // Near a singularity the mean is huge and the volume tiny, so those are multiplied first.
  (volume, scale) = (place.volume(), term.scale())
  value = mean * volume * scale
  noise = max(rounding * volume, least_noise(scale, @is_relative))
  var error = max(gap, noise) * scale.abs()

  // In a wide box a product's ceiling can be far above any of its values, until halving lowers it.
  if is_ceiling and can_halve and not error <= max_magnitude {
    error = if scale == 0.0 { 0.0 } else { max_magnitude }
  }

  if not (value.abs() <= max_magnitude and error <= max_magnitude) {
    fail OutOfRange { line: term.line }
  }

  Measured {
    region: Region(index, place, value, error, if can_halve { u8(axis) } else { none }),
    is_only_rounding: gap <= noise,
  }
}

// What one box's samples show.
data Finding {
  mean: F64,
  gap: F64,                  // The mean's error, apart from rounding, times the cell's volume.
  rounding: F64,             // The error that rounding alone may put in the mean.
  axis: Size,                // Where halving should help most.
  is_ceiling: Bool = false,  // Whether the gap is a product's ceiling.
}

inline fn Sampler.sample_plain(
  edit self,
  integrand: Integrand,
  domain: [Bounds],
  place: Cell,
  box: [Side],
  edges: [Edges],
) -> Finding {
  estimate = rule.estimate(integrand, box, edit @samples)
  @evaluations += @samples.size

  (own_gap, axis) = match blind_spots.check(integrand, box, edges, estimate) {
    :seen(error) => (error, rule.roughest_axis(box, @samples))
    :unseen(bound) => (bound, widest_axis(box))
  }

  // A whole domain has no parent to be compared with, so its rules' agreement isn't trusted.
  is_unchecked = place.is_whole() and not rule.is_exact(integrand)
  gap = if is_unchecked { max(own_gap, estimate.spread()) } else { own_gap }
  Finding {
    mean: estimate.mean,
    gap: gap * place.volume(),
    rounding: plain_noise(estimate, box, domain),
    axis,
  }
}

fn Sampler.sample_product(
  edit self,
  term: Term,
  place: Cell,
  box: [Side],
  edges: [Edges],
) -> Finding {
  estimate = @product.estimate(term.factors, box)
  @evaluations += @product.samples.size

  // Halving along one factor's axis doesn't check another's rules. So along the axes that have
  // never been halved, the error is at least what their steepness makes likely.
  profile = Profile.of(term.factors, box, edges)
  unchecked = profile.along(Axes.matching(place.spans, span => span.depth == 0))
  likely = unchecked.steepness().likely_error() * estimate.largest()

  (unseen, volume) = (profile.unseen_axis(box), place.volume())
  (own_gap, axis) = match unseen {
    some(axis) => (ceiling(term.factors, edges, volume) + estimate.mean.abs() * volume, axis)
    none if likely > estimate.gap => (likely * volume, unchecked.steepest_axis())
    none => (estimate.gap * volume, @product.roughest_axis(box.size))
  }

  Finding {
    mean: estimate.mean,
    gap: if place.is_whole() { max(own_gap, estimate.spread()) } else { own_gap },
    rounding: product_noise(@product, estimate, box, term.domain),
    axis,
    is_ceiling: unseen is not none,
  }
}

spec fn is_box_of(place: Cell, domain: [Bounds], box: [Side]) -> Bool {
  box.size == domain.size and box.size <= place.spans.size and every axis, bounds in domain {
    width = bounds.high - bounds.low
    identical(box[axis].middle, bounds.low + width * place.spans[axis].middle())
      and identical(box[axis].half_width, width * place.spans[axis].half_width())
  }
}
