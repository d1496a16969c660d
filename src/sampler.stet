// Measures and halves regions one at a time, whatever their term is. This and what it calls are the
// scalar code. The vector code, under pile_sampler, does the same for many regions at once.
import ./cell { Cell }
import ./finding { Finding, Scale }
import ./geometry { Side, Site }
import ./product_rule { ProductRule }
import ./region { Region }
import ./rule
import ./term { Bounds, Term }

// Each half's error includes this share of the change that halving made to the value.
pub const share_of_change = 0.25

// The term on this line has values that doubles can't hold.
pub data OutOfRange { line: Size }

// Each thread has its own.
pub type Sampler {
  terms: [Term],
  is_relative: Bool,  // Whether the run has a relative tolerance.
  samples: List<F64> = [],
  product: ProductRule = ProductRule(),
  pub readonly evaluations: Int = 0,
}

pub fn Sampler.new(terms: [Term], is_relative: Bool = false) -> Sampler {
  Sampler { terms, is_relative }
}

// Returns one region for each term, which covers its whole domain.
pub fn Sampler.whole_domains(edit self) -> List<Region> {
  claim if succeeds { result.size == @terms.size }
  claim if succeeds {
    every term, region in result {
      region.term == term and region.cell == Cell.whole(@terms[term].domain.size)
    }
  }

  var regions = List<Region>()
  for term in 0..@terms.size {
    regions.push(@measure(term, Cell.whole(@terms[term].domain.size)).with_doubt(0.0))
  }

  regions
}

pub fn Sampler.halve(edit self, take region: Region) -> (Region, Region) {
  // The halves cover the region exactly once, in the same term's domain.
  claim if succeeds {
    result.0.term == old region.term and result.1.term == old region.term
  }

  claim if succeeds {
    every point: [cell.Fraction] {
      Int(result.0.cell.holds(point)) + Int(result.1.cell.holds(point))
        == Int((old region.cell).holds(point))
    }
  }

  axis = region.axis else panic("a settled region isn't halved")
  (term, value) = (region.term, region.value)
  cells = region.into_cell().halves(axis)
  (lower, upper) = (@measure(term, take cells.0), @measure(term, take cells.1))

  // A pair of rules can agree by accident, so the halves are also compared with their parent.
  doubt = share_of_change * (lower.finding.value + upper.finding.value - value).abs()
  (lower.with_doubt(doubt), upper.with_doubt(doubt))
}

// A region as its own samples show it, before it's compared with its parent.
data Measured { term: Size, cell: Cell, finding: Finding }

// The region settles if the doubt is only rounding too.
fn Measured.with_doubt(take self, doubt: F64) -> Region {
  Finding { value, error, axis, is_only_rounding } = @finding
  if is_only_rounding and doubt <= error { return Region(@term, take @cell, value, error, none) }
  Region(@term, take @cell, value, error + doubt, axis)
}

fn Sampler.measure(edit self, index: Size, take place: Cell) -> Measured {
  claim if succeeds { result.term == index and result.cell == old place }

  // The one box that's sampled is the cell's.
  claim rule.estimate.calls.size + ProductRule.estimate.calls.size == 1
  claim before rule.estimate(_, box, _) { is_box_of(old place, (old @terms)[index].domain, box) }
  claim before ProductRule.estimate(_, _, box) {
    is_box_of(old place, (old @terms)[index].domain, box)
  }

  term = @terms[index]
  (site, scale) = (Site.of(place, term.domain), Scale.of(term, @is_relative))
  finding = if term.plain_integrand() is some(integrand) {
    estimate = rule.estimate(integrand, site.box(), edit @samples)
    @evaluations += @samples.size
    Finding.of_plain(integrand, site, estimate, @samples, scale)
  } else {
    estimate = @product.estimate(term.factors, site.box())
    @evaluations += @product.samples.size
    Finding.of_product(term.factors, site, estimate, @product, scale)
  }

  if not finding.is_in_range() { fail OutOfRange { line: term.line } }
  Measured { term: index, cell: place, finding }
}

spec fn is_box_of(place: Cell, domain: [Bounds], box: [Side]) -> Bool {
  box.size == domain.size and box.size <= place.spans.size and every axis, bounds in domain {
    width = bounds.high - bounds.low
    identical(box[axis].middle, bounds.low + width * place.spans[axis].middle())
      and identical(box[axis].half_width, width * place.spans[axis].half_width())
  }
}
