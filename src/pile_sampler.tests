import random { Rng }
import ./cell
import ./region { Sampler }
import ./term { parse_terms }
import /test/known

// Halves a term's domain again and again, going on with a random half each time.
fn draw_region(edit rng: Rng, terms: [Term], halvings: Size) -> Region? {
  var sampler = Sampler(terms)
  var region = sampler.whole_domains()[0]
  for _ in 0..halvings {
    if region.is_settled() { return none }
    halves = sampler.halve(region)
    region = if rng.chance(0.5) { halves.0 } else { halves.1 }
  }

  if region.is_settled() { none } else { region }
}

// A pile with these regions' cells, values and axes. Halving doesn't depend on their errors.
fn pile_of(terms: [Term], regions: [Region]) -> Pile {
  layout = Layout.of(terms, 0) else panic("the term has a layout")
  packed = regions.filter_map(it => layout.pack(Region(0, it.cell, it.value, 1.0, it.axis)))
  Pile { layout, grade: grade_of(1.0, false), regions: packed }
}

// Checks that each region is refused, or gets the plain halves. Returns how many were refused.
fn compare(terms: [Term], pile: Pile) -> Size {
  var sampler = Sampler(terms), pile_sampler = PileSampler()
  var halves = List<Region>(), refused = List<Region>()
  parents_error = pile_sampler.halve(terms[0], pile, edit refused, (packed, grade, error) => {
    half = Pile { layout: pile.layout, grade }.unpack(packed)
    expect half.error == error
    halves.push(half)
  })

  halved = pile.regions.map(it => pile.unpack(it)).filter(it => not refused.has(it))
  expect halved.size + refused.size == pile.regions.size and halves.size == 2 * halved.size
  expect parents_error == F64(halved.size)
  for i, parent in halved {
    (lower, upper) = sampler.halve(parent)

    // A value near 0 is the sum of larger samples, and those set its rounding. Far down a tail, an
    // exponent in the hundreds magnifies it.
    size = lower.value.abs() + upper.value.abs() + parent.cell.volume() * floor_of(terms[0])
    expect_same(halves[2 * i], lower, 1e-12 * (size + lower.error))
    expect_same(halves[2 * i + 1], upper, 1e-12 * (size + upper.error))
  }

  refused.size
}

fn floor_of(term: Term) -> F64 {
  if term.integrand is :cosine(_) | :log { term.scale().abs() } else { 0.0 }
}

fn expect_same(found: Region, plain: Region, rounding: F64) {
  expect found.term == plain.term and found.cell == plain.cell
  expect found.value.is_near(plain.value, rounding)
  expect found.error.is_near(plain.error, rounding + 2.5e-7 * plain.error)

  expect found.axis == plain.axis or plain.error < rounding
}

test "halving a pile gives the halves that the plain sampler does" (seed: Int) {
  var rng = random.new(seed)
  terms = parse_terms("-3.5{known.draw_term(edit rng).trim_prefix("1")}")
  if terms[0].domain.size == 1 { return }

  var regions = List<Region>()
  for _ in 0..rng.between(1, 40) {
    if draw_region(edit rng, terms, rng.below(24)) is some(region) { regions.push_unique(region) }
  }

  _ = compare(terms, pile_of(terms, regions))
}

test "rows take every region of a smooth term" {
  terms =
    parse_terms("2 {each("power(2.5)", "gaussian(2, 1)", "log()", "cosine(3)")} 1..2 1..2.7 2..3.3")
  var rng = random.new(3), regions = List<Region>()
  for halvings in 0..70 {
    if draw_region(edit rng, terms, halvings % 16) is some(region) { regions.push_unique(region) }
  }

  expect compare(terms, pile_of(terms, regions)) == 0
}

test "a region is refused if its halves are too fine for codes, or too large or small for a pile" {
  (text, depth) = each(
    ("1 cosine(1) 0..1 0..1 0..1 0..1 0..1", 19),
    ("1e300 cosine(1) 0..1 0..1 0..1 0..1 0..1", 0),
    ("1e-305 cosine(1) 0..1 0..1 0..1 0..1 0..1", 0),
  )
  terms = parse_terms(text)
  region = Region(0, cell.Cell.of(List.filled(5, cell.Span { numerator: 0, depth })), 1.0, 1.0, 4)
  expect compare(terms, pile_of(terms, [region])) == 1
}

test "halves that are as accurate as doubles allow are settled, with their rounding as error" {
  terms = parse_terms("1 power(2) 1..2 1..3")
  parent = Region(0, cell.Cell.whole(2), 77.0, 1.0, 1)
  var sampler = Sampler(terms), pile_sampler = PileSampler(), refused = List<Region>()
  (lower, upper) = sampler.halve(parent)
  var halves = List<(Bool, F64)>()
  _ = pile_sampler.halve(terms[0], pile_of(terms, [parent]), edit refused, (_, grade, error) => {
    halves.push((grade >= pile.first_settled_grade, error))
  })

  expect lower.is_settled() and upper.is_settled()
  expect halves == [(true, round_up(lower.error)), (true, round_up(upper.error))]
}
