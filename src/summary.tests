import sim
import tasks
import ./packing { Layout, round_up }
import ./pile_heap { PileHeap }
import ./sampler { Sampler }
import ./term { parse_terms }

test "each term gets its own regions, and large terms cancel without losing a small one" {
  terms = parse_terms("1e30 cosine(1) 0..1 0..1\n1 log() 0..1\n-1e30 cosine(1) 0..1 0..1")
  var sampler = Sampler(terms)
  wholes = sampler.whole_domains()
  (lower, upper) = sampler.halve(wholes[1])
  var sums = Sums.of([wholes[0], upper])
  sums.merge(Sums.of([lower, wholes[2]]))
  summary = sums.summarize(terms)
  expect summary.terms[1] == Subtotal {
    value: lower.value + upper.value,
    error: lower.error + upper.error,
    evaluations: 45,
  }

  expect summary.total.value == summary.terms[1].value
  expect summary.total.error == 2.0 * wholes[0].error
  expect summary.total.evaluations == sampler.evaluations
}

test "a lost or doubled region is noticed, however small it is" {
  terms = parse_terms("1 power(-0.5) 0..1")
  var sampler = Sampler(terms), pile = List<Region>()
  var smallest = sampler.whole_domains()[0]
  for _ in 0..200 {
    (lower, upper) = sampler.halve(smallest)
    pile.push(upper)
    smallest = lower
  }

  copies = each(0, 1, 2)
  pile.grow_by(copies, smallest)
  if copies != 1 { sim.allow_panics(1) }
  is_accepted = tasks.isolated(() => Sums.of(pile).summarize(terms).terms.size == 1) catch _ {
    false
  }

  expect is_accepted == (copies == 1)
}

test "a half of the right size in the wrong place is noticed, loose or in a pile" {
  terms = parse_terms("1 log() 0..1 0..1")
  layout = Layout.of(terms, 0) else panic("the term has a layout")
  (left, right) = Cell.whole(2).halves(0)
  (bottom, _) = Cell.whole(2).halves(1)
  (second, is_in_a_pile) = (each(right, left, bottom), each(false, true))

  var sums = Sums.of([Region(0, left, 1.0, 1.0, 0)]), piles = PileHeap()
  region = Region(0, second, 1.0, 1.0, 0)
  if is_in_a_pile {
    (packed, grade) = layout.pack(region) else panic("it's wide enough")
    shelf = piles.add_shelf(layout)
    piles.push(shelf, packed, grade)
    piles.visit(pile => sums.add_pile(pile))
  } else {
    sums.add(region)
  }

  if second != right { sim.allow_panics(1) }
  is_accepted = tasks.isolated(() => sums.summarize(terms).terms.size == 1) catch _ { false }
  expect is_accepted == (second == right)
}

test "a pile adds just what its regions would" {
  terms = parse_terms("1 power(-0.5) 0..1 0..2 0..3")
  layout = Layout.of(terms, 0) else panic("the term has a layout")
  var sampler = Sampler(terms), piles = PileHeap(), loose = List<Region>()
  shelf = piles.add_shelf(layout)
  var smallest = sampler.whole_domains()[0]
  for i in 1..=each(1, 90) {
    (lower, upper) = sampler.halve(smallest)
    regraded = Region(0, upper.cell, upper.value, round_up(1.0 + 0.1 / F64(i)), upper.axis)
    (packed, grade) = layout.pack(regraded) else panic("it's wide enough")
    piles.push(shelf, packed, grade)
    loose.push(regraded)
    smallest = lower
  }

  var sums = Sums.of([smallest])
  piles.visit(pile => sums.add_pile(pile))
  expect sums.summarize(terms) == Sums.of(loose + [smallest]).summarize(terms)
}
