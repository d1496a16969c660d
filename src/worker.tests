import ./term { parse_terms }

// The same integral with each weight, so that the errors are in proportion to those.
fn weighted_terms(weights: [Int]) -> List<Term> {
  parse_terms(weights.map(weight => "{weight} log() 0..1").join("\n"))
}

fn worker_with_all(terms: [Term]) -> Worker {
  var worker = Worker(terms)
  for region in worker.sampler.whole_domains() { worker.add(:one(region)) }
  worker
}

test "a batch offers the worst regions first, and those that aren't granted go on waiting" {
  terms = weighted_terms([6, 1, 8, 7])
  var worker = worker_with_all(terms)
  expect worker.start_batch(offered => {
    expect offered.map(offer => (8.0 * offer.error / offered[0].error).round()) == [8.0, 7.0, 6.0]
    2
  })

  expect worker.finish_batch().halved == 2
  expect worker.regions().map(region => region.term).sorted() == [0, 1, 2, 2, 3, 3]
}
