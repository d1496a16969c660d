import math
import random { Rng }
import ./cell
import ./drawn
import ./packing { round_up }
import ./pile_heap { PileHeap }
import ./region { Region }
import ./rule
import ./sampler { Sampler }
import ./term { max_dimensions, parse_terms }
import /test/known

// Halves a term's domain again and again, going on with a random half each time.
fn draw_region(edit rng: Rng, terms: [Term], halvings: Size) -> Region? {
  var sampler = Sampler(terms)
  var region = sampler.whole_domains()[0]
  for _ in 0..halvings {
    if region.is_settled() { return none }
    halves = sampler.halve(region)
    region = if rng.chance(0.5) { halves.0 } else { halves.1 }
  }

  if region.is_settled() { none } else { region }
}

// Piles with these regions' cells, values and axes. Halving doesn't depend on their errors.
fn piles_of(terms: [Term], regions: [Region]) -> List<Pile> {
  layout = Layout.of(terms, 0) else panic("the term has a layout")
  var heap = PileHeap(), piles = List<Pile>()
  shelf = heap.add_shelf(layout)
  for region in regions {
    (packed, grade) =
      layout.pack(Region(0, region.cell, region.value, 1.0, region.axis)) else continue
    heap.push(shelf, packed, grade)
  }

  heap.visit(pile => piles.push(pile))
  piles
}

fn PileSampler.half(self, layout: Layout, side: Size, k: rows.Lane) -> Region {
  (packed, grade) = (@halves[side].regions.get(k), u16(@halves[side].grades[k]))
  expect packing.is_fine(grade) == (packed.fine != 0)
  layout.unpack(packed, grade)
}

// Checks that each region is deferred, or gets the scalar halves. Returns how many were deferred.
fn compare(terms: [Term], regions: [Region]) -> Size { compare_within(terms, regions, _ => 0.0) }

// The same, where a half's results may also differ by its `slack`.
fn compare_within(terms: [Term], regions: [Region], slack: fn(Region) -> F64) -> Size {
  var sampler = Sampler(terms), pile_sampler = PileSampler(), deferred = 0
  for pile in piles_of(terms, regions) {
    for start in 0..pile.size() by lanes {
      (done, error) = pile_sampler.halve_row(terms[0], pile, start)
      expect error == F64(done.count_ones())
      for k in 0..lanes {
        if not rows.has_lane(done, k) {
          deferred += Int(start + k < pile.size())
          continue
        }

        parent = pile.region(start + k)
        (lower, upper) = sampler.halve(parent)

        // A value near 0 is the sum of larger samples, and those set its rounding. Far down a tail,
        // an exponent in the hundreds magnifies it.
        size = lower.value.abs() + upper.value.abs() + parent.cell.volume() * floor_of(terms[0])
        extra = slack(lower) + slack(upper)
        for side, scalar in [lower, upper] {
          rounding = 1e-12 * (size + scalar.error) + extra
          expect_same(pile_sampler.half(pile.layout, side, k), scalar, rounding)
        }
      }
    }
  }

  expect pile_sampler.evaluations == sampler.evaluations
  deferred
}

fn floor_of(term: Term) -> F64 {
  if term.factors[0].integrand is :cosine(_) | :log { term.scale().abs() } else { 0.0 }
}

fn expect_same(found: Region, scalar: Region, rounding: F64) {
  expect found.term == scalar.term and found.cell == scalar.cell
  expect found.value.is_near(scalar.value, rounding)
  expect found.error.is_near(scalar.error, rounding + 2.5e-7 * scalar.error)

  expect found.axis == scalar.axis or scalar.error < rounding
}

test "halving a pile gives the halves that the scalar sampler does" (seed: Int) {
  var rng = random.new(seed)
  terms = parse_terms("-3.5{known.draw_term(edit rng).trim_prefix("1")}")
  if terms[0].domain.size == 1 { return }

  var regions = List<Region>()
  for _ in 0..rng.between(1, 40) {
    if draw_region(edit rng, terms, rng.below(24)) is some(region) { regions.push_unique(region) }
  }

  _ = compare(terms, regions)
}

// Halves a term's domain again and again, and returns each half that the walk didn't go on with.
fn draw_walk(edit rng: Rng, terms: [Term], halvings: Size) -> List<Region> {
  var sampler = Sampler(terms), passed = List<Region>()
  var region = sampler.whole_domains()[0]
  for _ in 0..halvings {
    if region.is_settled() { break }
    (lower, upper) = sampler.halve(region)
    (next, other) = if rng.chance(0.5) { (lower, upper) } else { (upper, lower) }
    if not other.is_settled() { passed.push(other) }
    region = next
  }

  passed
}

// Far from the origin, or on a steep slope, the rounding of a sample's place matters.
fn rounding_of_places(term: Term, region: Region) -> F64 {
  box = List.filled_by(term.domain.size, axis => {
    (bounds, span) = (term.domain[axis], region.cell.spans[axis])
    width = bounds.high - bounds.low
    Side { middle: bounds.low + width * span.middle(), half_width: width * span.half_width() }
  })

  var samples = List<F64>()
  scalar = rule.estimate(term.factors[0].integrand, box, edit samples)
  corner = math.sum_of(term.domain, bounds => bounds.low.abs())
  drawn.scalar_rounding(term.factors[0].integrand, box, scalar, corner) * region.cell.volume()
    * term.scale().abs()
}

// Returns how many regions were compared, and how many of those were deferred.
fn compare_drawn(edit rng: Rng, dimensions: Size) -> (Size, Size) {
  terms = [drawn.term(edit rng, dimensions)]
  if Layout.of(terms, 0) is none { return (0, 0) }
  regions = draw_walk(edit rng, terms, 16 + 2 * dimensions)
  deferred = compare_within(terms, regions, half => rounding_of_places(terms[0], half))
  (piles_of(terms, regions).sum(pile => pile.size()), deferred)
}

test "a pile's halves are the scalar sampler's, in any dimensions and bounds" (seed: Int) {
  var rng = random.new(seed)
  _ = compare_drawn(edit rng, rng.between(2, max_dimensions))
}

test "rows take most regions of drawn terms, in each number of dimensions" {
  set_time_limit(120s)
  dimensions = each(2..=max_dimensions)
  var rng = random.new(dimensions), compared = 0, deferred = 0
  while compared < 64 {
    counts = compare_drawn(edit rng, dimensions)
    compared += counts.0
    deferred += counts.1
  }

  expect deferred < compared / 2
}

// A peak that's somewhere in a domain so wide that rounding may move an edge by many of its widths.
fn draw_needle(edit rng: Rng) -> Text {
  (place, width) = (1.0 + 99.0 * rng.float(), F64(1e-25).pow(rng.float()))
  function = match rng.below(3) {
    0 => "gaussian({place}, {width})"
    1 => "lorentzian({place}, {width})"
    else => "breit_wigner({place.sqrt()}, {width})"
  }

  sides = List.filled_by(rng.between(2, 4), _ => {
    (below, above) = (F64(1e25).pow(rng.float()), F64(1e25).pow(rng.float().powi(3)))
    "{-below}..{place + above}"
  })

  "1 {function} {sides.join(" ")}"
}

// Follows the scalar sampler toward the peak, for as long as its samples miss that.
fn compare_toward_peak(terms: [Term]) {
  if Layout.of(terms, 0) is none { return }

  var sampler = Sampler(terms), pile_sampler = PileSampler()
  var region = sampler.whole_domains()[0]
  while not region.is_settled() and piles_of(terms, [region]) is [pile] {
    (lower, upper) = sampler.halve(region)
    side = Int(upper.error > lower.error)
    region = if side == 0 { lower } else { upper }
    if region.error < 1e3 * region.value.abs() { break }
    if pile_sampler.halve_row(terms[0], pile, 0).0 == 1 {
      expect pile_sampler.half(pile.layout, side, 0).error >= region.error / 2.0
    }
  }
}

test "rows keep the error of a peak that the scalar sampler knows it has missed" (seed: Int) {
  var rng = random.new(seed)
  for _ in 0..20 { compare_toward_peak(parse_terms(draw_needle(edit rng))) }
}

test "rows take every region of a smooth term" {
  terms =
    parse_terms("2 {each("power(2.5)", "gaussian(2, 1)", "log()", "cosine(3)")} 1..2 1..2.7 2..3.3")
  var rng = random.new(3), regions = List<Region>()
  for halvings in 0..70 {
    if draw_region(edit rng, terms, halvings % 16) is some(region) { regions.push_unique(region) }
  }

  expect compare(terms, regions) == 0
}

test "a region is deferred if its halves are too narrow for codes, or too large or small for a pile" {
  (text, depth) = each(
    ("1 cosine(1) 0..1 0..1 0..1 0..1 0..1", 19),
    ("1e300 cosine(1) 0..1 0..1 0..1 0..1 0..1", 0),
    ("1e-305 cosine(1) 0..1 0..1 0..1 0..1 0..1", 0),
  )
  terms = parse_terms(text)
  region = Region(0, cell.Cell.of(List.filled(5, cell.Span { numerator: 0, depth })), 1.0, 1.0, 4)
  expect compare(terms, [region]) == 1
}

test "halves that are as accurate as doubles allow are settled, with their rounding as error" {
  terms = parse_terms("1 power(2) 1..2 1..3")
  parent = Region(0, cell.Cell.whole(2), 76.0 / 3.0, 1.0, 1)
  var sampler = Sampler(terms), pile_sampler = PileSampler()
  (lower, upper) = sampler.halve(parent)
  pile = piles_of(terms, [parent])[0]
  expect pile_sampler.halve_row(terms[0], pile, 0) == (1, 1.0)
  for side, scalar in [lower, upper] {
    found = pile_sampler.half(pile.layout, side, 0)
    expect scalar.is_settled() and found.is_settled() and found.error == round_up(scalar.error)
  }
}

test "halves that are far from their parent stay open, however well their own rules agree" {
  terms = parse_terms("1 power({each(0, 1, 2, 5)}) 1..2 1..3")
  parent = Region(0, cell.Cell.whole(2), 77.0, 1.0, 1)
  var sampler = Sampler(terms)
  (lower, upper) = sampler.halve(parent)
  expect not lower.is_settled() and not upper.is_settled()
  expect compare(terms, [parent]) == 0
}

test "halving carries a code from the coarse word into the fine one, on any axis" {
  (axis, depth) = (each(0..5), each(6, 7, 8, 18))
  terms = parse_terms("1 cosine(3) 0..1 0..1.1 0..1.2 0..1.3 0..1.4")
  regions = [0, 1, (1 << depth) - 1].map(numerator => {
    spans = List.filled_by(5, i => {
      if i == axis { cell.Span { numerator, depth } } else { cell.Span { numerator: 2, depth: 2 } }
    })

    Region(0, cell.Cell.of(spans), 0.0, 1.0, u8(axis))
  })

  expect compare(terms, regions) == 0
}
