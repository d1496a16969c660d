import ./plain
import ./region { Sampler }
import ./term { parse_terms }

fn regions_of(text: Str) -> List<Region> {
  terms = parse_terms(text)
  var sampler = Sampler(terms)
  sampler.whole_domains()
}

// A region with about this error. The ledger doesn't look at where a region is.
fn with_error(error: F64) -> Region {
  regions_of("{error / regions_of("1 log() 0..1")[0].error} log() 0..1")[0]
}

fn receipt_for(parent: Region, lower: Region, upper: Region) -> Receipt {
  var receipt = Receipt()
  receipt.record(parent.error, lower, upper)
  receipt
}

test "a region's error counts until its halves are handed in" {
  (parent, half) = (with_error(8.0), with_error(0.25))
  var ledger = Ledger(Goal { tolerance: 1.0 }, 1, [parent], 15)
  expect ledger.check_out(0, [parent]) == 1
  expect ledger.error() == parent.error and ledger.verdict is none

  ledger.hand_in(0, receipt_for(parent, half, half))
  expect ledger.error() == 2.0 * half.error and ledger.verdict == :converged
  expect ledger.check_out(0, [half]) == 0 and ledger.evaluations == 45
}

test "success waits for a region in progress, whose halves may be worse" {
  (first, second, good, bad) = (with_error(0.9), with_error(0.8), with_error(0.01), with_error(3.0))
  var ledger = Ledger(Goal { tolerance: 0.85 }, 2, [first, second], 30)
  expect ledger.check_out(1, [second]) == 1 and ledger.check_out(0, [first]) == 1

  ledger.hand_in(0, receipt_for(first, good, good))
  expect ledger.error() < 0.85 and ledger.verdict is none

  ledger.hand_in(1, receipt_for(second, good, bad))
  expect ledger.verdict is none and ledger.check_out(1, [bad]) == 1
}

test "a huge error leaves no rounding behind, and takes none of a small one with it" {
  (huge, small) = (with_error(1e30), with_error(1e-9))
  var ledger = Ledger(Goal { tolerance: 2.5e-9 }, 1, [huge, small], 30)
  expect ledger.check_out(0, [huge]) == 1
  ledger.hand_in(0, receipt_for(huge, small, small))
  expect ledger.error() == plain.total_error([small, small, small]) and ledger.verdict is none
}

test "regions far below the worst error have to wait" {
  regions = [with_error(10.0), with_error(9.0), with_error(1.0)]
  var ledger = Ledger(Goal { tolerance: 1e-6 }, 2, regions, 45)
  expect ledger.check_out(1, regions[2..]) == 0 and ledger.check_out(0, regions) == 2
}

test "many tiny errors don't make a middling one urgent, until the worst has been halved" {
  (worst, middling, tiny) = (with_error(4.1), with_error(1.0), with_error(1e-3))
  var ledger = Ledger(Goal { tolerance: 1e-6 }, 2, List.filled(50, tiny) + [worst, middling], 780)
  expect ledger.check_out(0, [worst]) == 1 and ledger.check_out(1, [middling]) == 0
  ledger.hand_in(0, receipt_for(worst, tiny, tiny))
  expect ledger.check_out(1, [middling]) == 1
}

test "no more of several equal regions go out than could meet the tolerance" {
  regions = List.filled(10, with_error(1.0))
  var ledger = Ledger(Goal { tolerance: 7.5 }, 2, regions, 150)
  expect ledger.check_out(0, regions[..2]) == 2 and ledger.check_out(1, regions[2..]) == 1
}

test "a budget can be spent exactly, but not exceeded" {
  region = with_error(1.0)
  goal = Goal { tolerance: 1e-6, budget: each(60, 89) }
  var ledger = Ledger(goal, 1, [region, region], 30)
  expect ledger.check_out(0, [region, region]) == 1 and ledger.verdict is none
  ledger.hand_in(0, receipt_for(region, region, region))
  expect ledger.verdict == :out_of(:budget) and ledger.evaluations == 60
  expect Ledger(goal, 1, [region], 90) fails BudgetTooSmall { needed: 90 }
}

test "a budget that runs out with nothing in progress ends the run" {
  region = with_error(1.0)
  var ledger = Ledger(Goal { tolerance: 1e-6, budget: 15 }, 1, [region], 15)
  expect ledger.check_out(0, [region]) == 0 and ledger.verdict == :out_of(:budget)
}

test "when memory runs out, nothing more goes out, and the run ends once all is back" {
  region = with_error(1.0)
  var ledger = Ledger(Goal { tolerance: 1e-6 }, 2, [region, region], 30)
  expect ledger.check_out(0, [region]) == 1
  ledger.run_out_of(:memory)
  expect ledger.check_out(1, [region]) == 0 and ledger.verdict is none
  ledger.hand_in(0, receipt_for(region, region, region))
  expect ledger.verdict == :out_of(:memory)
}

test "an impossible tolerance is given up only once rounding is most of the error" {
  (settled, rough, fine) = (regions_of("1 power(1) 0..1")[0], with_error(1.0), with_error(1e-18))
  var ledger = Ledger(Goal { tolerance: 1e-30 }, 1, [settled, rough], 30)
  expect ledger.check_out(0, [rough]) == 1
  ledger.hand_in(0, receipt_for(rough, fine, fine))
  expect ledger.verdict == :out_of(:precision)
}
