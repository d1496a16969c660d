// Real regions, for tests that need some.
import ./region { Region }
import ./sampler { Sampler }
import ./term { parse_terms }

// The first region of the one term in the text, which covers its whole domain.
pub fn whole_region(text: Str) -> Region {
  terms = parse_terms(text)
  var sampler = Sampler(terms)
  sampler.whole_domains()[0]
}
