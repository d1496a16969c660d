import sim
import tasks
import ./cell { Cell }
import ./goal { BudgetTooSmall }
import ./measured { whole_region }
import ./tally { Group }
import ./textbook

// A region with about this error. The ledger doesn't look at where a region is.
fn with_error(error: F64) -> Region {
  whole_region("{error / whole_region("1 log() 0..1").error} log() 0..1")
}

fn offers(regions: [Region]) -> List<Offer> { regions.map(region => Offer.of(region)) }

fn receipt_for(parent: Region, lower: Region, upper: Region) -> Receipt {
  var receipt = Receipt()
  receipt.record(parent.error, lower, upper)
  receipt.record_evaluations(parent.cost())
  receipt
}

test "a region's error counts until its halves are handed in" {
  (parent, half) = (with_error(8.0), with_error(0.25))
  var ledger = Ledger(Goal { tolerance: 1.0 }, 1, [parent], 15)
  expect ledger.check_out(0, offers([parent])) == 1
  expect ledger.error() == parent.error and ledger.verdict is none

  ledger.hand_in(0, receipt_for(parent, half, half))
  expect ledger.error() == 2.0 * half.error and ledger.verdict == :converged
  expect ledger.check_out(0, offers([half])) == 0 and ledger.evaluations == 45
}

test "success waits for a region in progress, whose halves may be worse" {
  (first, second, good, bad) = (with_error(0.9), with_error(0.8), with_error(0.01), with_error(3.0))
  var ledger = Ledger(Goal { tolerance: 0.85 }, 2, [first, second], 30)
  expect ledger.check_out(1, offers([second])) == 1 and ledger.check_out(0, offers([first])) == 1

  ledger.hand_in(0, receipt_for(first, good, good))
  expect ledger.error() < 0.85 and ledger.verdict is none

  ledger.hand_in(1, receipt_for(second, good, bad))
  expect ledger.verdict is none and ledger.check_out(1, offers([bad])) == 1
}

test "a huge error leaves no rounding behind, and takes none of a small one with it" {
  (huge, small) = (with_error(1e30), with_error(1e-9))
  var ledger = Ledger(Goal { tolerance: 2.5e-9 }, 1, [huge, small], 30)
  expect ledger.check_out(0, offers([huge])) == 1
  ledger.hand_in(0, receipt_for(huge, small, small))
  expect ledger.error() == textbook.total_error([small, small, small]) and ledger.verdict is none
}

test "regions far below the worst error have to wait" {
  regions = [with_error(10.0), with_error(9.0), with_error(1.0)]
  var ledger = Ledger(Goal { tolerance: 1e-6 }, 2, regions, 45)
  expect ledger.check_out(1, offers(regions[2..])) == 0
    and ledger.check_out(0, offers(regions)) == 2
}

test "many tiny errors don't make a middling one urgent, until the worst has been halved" {
  (worst, middling, tiny) = (with_error(4.1), with_error(1.0), with_error(1e-3))
  var ledger = Ledger(Goal { tolerance: 1e-6 }, 2, List.filled(50, tiny) + [worst, middling], 780)
  expect ledger.check_out(0, offers([worst])) == 1 and ledger.check_out(1, offers([middling])) == 0
  ledger.hand_in(0, receipt_for(worst, tiny, tiny))
  expect ledger.check_out(1, offers([middling])) == 1
}

test "no more of several equal regions go out than could meet the tolerance" {
  regions = List.filled(10, with_error(1.0))
  var ledger = Ledger(Goal { tolerance: 7.5 }, 2, regions, 150)
  expect ledger.check_out(0, offers(regions[..2])) == 2
    and ledger.check_out(1, offers(regions[2..])) == 1
}

test "a budget can be spent exactly, but not exceeded" {
  region = with_error(1.0)
  goal = Goal { tolerance: 1e-6, budget: each(60, 89) }
  var ledger = Ledger(goal, 1, [region, region], 30)
  expect ledger.check_out(0, offers([region, region])) == 1 and ledger.verdict is none
  ledger.hand_in(0, receipt_for(region, region, region))
  expect ledger.verdict == :out_of(:budget) and ledger.evaluations == 60
  expect Ledger(goal, 1, [region], 90) fails BudgetTooSmall { needed: 90 }
}

test "a budget that runs out with nothing in progress ends the run" {
  region = with_error(1.0)
  var ledger = Ledger(Goal { tolerance: 1e-6, budget: 15 }, 1, [region], 15)
  expect ledger.check_out(0, offers([region])) == 0 and ledger.verdict == :out_of(:budget)
}

test "when memory runs out, nothing more goes out, and the run ends once all is back" {
  region = with_error(1.0)
  var ledger = Ledger(Goal { tolerance: 1e-6 }, 2, [region, region], 30)
  expect ledger.check_out(0, offers([region])) == 1
  ledger.run_out_of(:memory)
  expect ledger.check_out(1, offers([region])) == 0 and ledger.verdict is none
  ledger.hand_in(0, receipt_for(region, region, region))
  expect ledger.verdict == :out_of(:memory)
}

test "an impossible tolerance is given up only once rounding is most of the error" {
  (settled, rough, fine) = (whole_region("1 power(1) 0..1"), with_error(1.0), with_error(1e-18))
  var ledger = Ledger(Goal { tolerance: 1e-30 }, 1, [settled, rough], 30)
  expect ledger.check_out(0, offers([rough])) == 1
  ledger.hand_in(0, receipt_for(rough, fine, fine))
  expect ledger.verdict == :out_of(:precision)
}

test "regions that are offered together are granted as they would be one by one" {
  regions = List.filled(10, with_error(1.0))
  goal = Goal { tolerance: each(1e-6, 2.5, 7.5, 9.9), budget: each(150, 179, 180, 240, 450, 1000) }
  var singly = Ledger(goal, 1, regions, 150), together = Ledger(goal, 1, regions, 150)
  offer = Offer.of(regions[0])
  expect together.check_out(0, [Offer { ..offer, regions: 4 }, Offer { ..offer, regions: 6 }])
    == singly.check_out(0, offers(regions))
  expect together.evaluations == singly.evaluations and together.exhausted == singly.exhausted
}

test "a group's errors count until its halves are handed in" {
  parent = with_error(8.0)
  var ledger = Ledger(Goal { tolerance: 1.0 }, 1, [parent, parent], 30)
  expect ledger.check_out(0, [Offer { ..Offer.of(parent), regions: 2 }]) == 2
  expect ledger.error() == 2.0 * parent.error

  var receipt = Receipt()
  receipt.record_groups(
    [Group { band: band(parent.error), regions: 2, error: 2.0 * parent.error }],
    [
      Group { band: band(0.5), regions: 3, error: 1.75 },
      Group { band: band(0.25), is_settled: true, regions: 1, error: 0.25 },
    ],
  )
  receipt.record_evaluations(60)
  ledger.hand_in(0, receipt)
  expect ledger.error() == 2.0 and ledger.is_urgent(0.25) and not ledger.is_urgent(0.24)
}

test "once rounding is most of the error nothing more goes out, so that the run can end" {
  (settled, rough, fine) = (whole_region("1 power(1) 0..1"), with_error(1e-14), with_error(1e-16))
  var ledger = Ledger(Goal { tolerance: 1e-30 }, 2, [settled, rough, fine], 45)
  ledger.in_progress[1] = Batch { regions: 1, error: fine.error, evaluations: 30 }
  ledger.evaluations += 30
  expect ledger.check_out(0, offers([rough])) == 1
  ledger.hand_in(0, receipt_for(rough, fine, fine))
  expect ledger.check_out(0, offers([fine])) == 0 and ledger.verdict is none
  ledger.hand_in(1, receipt_for(fine, fine, fine))
  expect ledger.verdict == :out_of(:precision)
}

test "batches shrink as the budget runs out" {
  (left, granted) = each((96_000_000, 100_000), (960_000, 1000), (9000, 274))
  var ledger = Ledger(Goal { tolerance: 1e-6, budget: left }, 1, [with_error(1.1e6)], 0)
  offer = Offer { error: 1e6, cost: 30, regions: 1_000_000 }
  ledger.tally.add_group(Group { band: band(1e6), regions: 1_000_000_000, error: 1e15 })
  expect ledger.check_out(0, [offer]) == granted and ledger.exhausted is none
}

test "a receipt is refused unless it has the evaluations that were granted" {
  (parent, half, evaluations) = (with_error(8.0), with_error(0.25), each(0, 29, 30, 31))
  var ledger = Ledger(Goal { tolerance: 1.0 }, 1, [parent], 15), receipt = Receipt()
  expect ledger.check_out(0, offers([parent])) == 1
  receipt.record(parent.error, half, half)
  receipt.record_evaluations(evaluations)
  if evaluations != 30 { sim.allow_panics(1) }
  expect is_accepted(ledger, receipt) == (evaluations == 30)
}

test "a receipt is refused if it takes off more error than was checked out" {
  (parent, other, half) = (with_error(8.0), with_error(8.001), with_error(0.25))
  var ledger = Ledger(Goal { tolerance: 9.0 }, 1, [parent, other], 30)
  expect ledger.check_out(0, offers([parent])) == 1
  expect is_accepted(ledger, receipt_for(parent, half, half))

  sim.allow_panics(1)
  expect not is_accepted(ledger, receipt_for(other, half, half))
}

fn is_accepted(ledger: Ledger, receipt: Receipt) -> Bool {
  tasks.isolated(() => {
    var after = copy ledger
    after.hand_in(0, receipt)
    after.verdict == :converged
  }) catch _ {
    false
  }
}

fn open_region(value: F64, error: F64) -> Region { Region(0, Cell.whole(1), value, error, 0) }

fn settled_region(value: F64, error: F64) -> Region { Region(0, Cell.whole(1), value, error, none) }

fn receipt_with_values(parent: Region, lower: Region, upper: Region) -> Receipt {
  var receipt = receipt_for(parent, lower, upper), change = ValueSum(true)
  change.add_all([lower.value, upper.value, -parent.value])
  receipt.record_values(change)
  receipt
}

test "a relative tolerance is for the whole sum, after its terms have canceled" {
  (other, is_met) = each((-92.0, true), (-92.5, false), (-108.0, true))
  regions = [open_region(100.0, 1.0), open_region(other, 1.0)]
  expect (Ledger(Goal { relative: 0.25 }, 1, regions, 30).verdict == :converged) == is_met
}

test "the tolerance rises and falls with the total" {
  (value, error, is_met) = each((0.5, 0.5, false), (100.0, 9.0, true), (-100.0, 9.0, true))
  (parent, half) = (open_region(10.0, 4.0), open_region(value, error))
  var ledger = Ledger(Goal { relative: 0.25 }, 1, [parent], 15)
  expect ledger.check_out(0, offers([parent])) == 1 and ledger.total() == 10.0
  ledger.hand_in(0, receipt_with_values(parent, half, half))
  expect ledger.total() == 2.0 * value and (ledger.verdict == :converged) == is_met
}

test "success waits for a region in progress, whose halves may shrink the total" {
  (first, second) = (open_region(50.0, 20.0), open_region(50.0, 20.0))
  (same, opposite) = (open_region(25.0, 0.1), open_region(-24.5, 0.1))
  var ledger = Ledger(Goal { relative: 0.125 }, 2, [first, second], 30)
  expect ledger.check_out(0, offers([first])) == 1 and ledger.check_out(1, offers([second])) == 1
  ledger.hand_in(0, receipt_with_values(first, open_region(500.0, 0.1), same))
  expect ledger.error() < ledger.tolerance() and ledger.verdict is none

  ledger.hand_in(1, receipt_with_values(second, open_region(-500.0, 0.1), opposite))
  expect ledger.total() == 0.5 and ledger.verdict is none
}

test "a huge first estimate leaves no rounding in the total" {
  (huge, small) = (open_region(1e30, 1e30), open_region(1e-9, 1e-16))
  var ledger = Ledger(Goal { relative: 1e-6 }, 1, [huge, small], 30)
  expect ledger.check_out(0, offers([huge])) == 1
  ledger.hand_in(0, receipt_with_values(huge, small, small))
  expect ledger.total() == 3.0 * small.value and ledger.verdict == :converged
}

test "no more regions go out than could meet a relative tolerance" {
  regions = List.filled(10, open_region(-3.0, 1.0))
  var ledger = Ledger(Goal { relative: 0.25 }, 1, regions, 150)
  expect ledger.check_out(0, offers(regions)) == 3
}

test "a relative tolerance isn't given up while the total may still grow to meet it" {
  (settled, rough) = (settled_region(each(1.5, -1.5), 1.0), open_region(0.0, 0.75))
  expect Ledger(Goal { relative: 0.25 }, 1, [settled, rough], 30).verdict == :out_of(:precision)

  var ledger = Ledger(Goal { relative: 0.5 }, 1, [settled, rough], 30)
  expect ledger.check_out(0, offers([rough])) == 1
  (growth, verdict) = each((0.25, Verdict.converged), (0.0, Verdict.out_of(:precision)))
  half = settled_region(growth * settled.value, 0.0)
  ledger.hand_in(0, receipt_with_values(rough, half, half))
  expect ledger.verdict == verdict
}

test "with a relative tolerance, a receipt is refused unless it has the values" {
  (parent, half) = (open_region(8.0, 8.0), open_region(4.0, 0.25))
  var ledger = Ledger(Goal { relative: 0.25 }, 1, [parent], 15)
  expect ledger.check_out(0, offers([parent])) == 1
  expect is_accepted(ledger, receipt_with_values(parent, half, half))

  sim.allow_panics(1)
  expect not is_accepted(ledger, receipt_for(parent, half, half))
}
