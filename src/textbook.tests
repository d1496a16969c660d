// The textbook algorithm, with one list and one thread, for other tests to compare with.
import math
import ./region { Region }
import ./sampler { Sampler }
import ./term { parse_terms }

pub data Answer { value: F64, error: F64, evaluations: Int }

// Halves the region with the largest error until the tolerance is met or all have settled.
pub fn integrate(text: Str, tolerance: F64, relative: F64 = 0.0) -> Answer {
  terms = parse_terms(text)
  var sampler = Sampler(terms)
  var regions = sampler.whole_domains()
  while total_error(regions) > max(tolerance, relative * total_value(regions).abs()) {
    worst = regions.find_max_by(it => (not it.is_settled(), it.error)) else break
    if regions[worst].is_settled() { break }
    (lower, upper) = sampler.halve(regions.swap_remove(worst))
    regions.push(lower)
    regions.push(upper)
  }

  Answer {
    value: total_value(regions),
    error: total_error(regions),
    evaluations: sampler.evaluations,
  }
}

pub fn total_value(regions: [Region]) -> F64 { math.exact_sum(regions.map(it => it.value)) }

pub fn total_error(regions: [Region]) -> F64 { math.exact_sum(regions.map(it => it.error)) }
