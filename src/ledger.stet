// The coordinator's account of a run: the error of every region, which are being worked on, and
// whether the run is over. Workers check regions out in batches, and hand in a receipt for each.
import math
import ./goal { Goal }
import ./receipt { Receipt }
import ./region { Region }
import ./tally { Tally, band }
import ./value_sum { ValueSum }

pub type Ledger {
  pub readonly goal: Goal,
  tally: Tally,  // Every region, whether it's waiting or in progress.
  values: ValueSum,  // Of the same regions.
  in_progress: List<Batch>,  // One for each worker.
  exhausted: Resource? = none,  // Once this is set, no more regions go out.
  pub readonly evaluations: Int,  // Including those that the batches in progress will take.
  pub readonly sampled: Int,  // The evaluations that samplers have counted, by the receipts so far.
  pub readonly verdict: Verdict? = none,
}
  // Success means that the error meets the tolerance, with no region still being worked on.
  claim if @verdict == :converged { @tally.error() <= @goal.tolerance_for(@values.value()) }
  claim if @verdict is not none {
    every batch in @in_progress { batch.regions == 0 }
  }

  // The budget is never exceeded, even once the batches in progress are done.
  claim if @goal.budget is some(budget) { @evaluations <= budget }
  claim @evaluations == @sampled + @in_progress.sum(batch => batch.evaluations)
  claim every batch in @in_progress { batch.regions > 0 or batch.evaluations == 0 }

  // Only a receipt changes which errors and values count.
  claim every method except [hand_in] {
    identical(@tally, old @tally) and identical(@values, old @values) and @sampled == old @sampled
  }

pub type Resource = budget | memory | precision
pub type Verdict = converged | out_of(Resource)

// The regions that one worker has checked out.
data Batch { regions: Size = 0, error: F64 = 0.0, evaluations: Int = 0 }

// Opens the account with the first regions, and the evaluations that they took.
pub fn Ledger.new(goal: Goal, workers: Size, regions: [Region], evaluations: Int) -> Ledger {
  claim if succeeds {
    identical(result.goal, goal) and result.sampled == evaluations
  }

  claim fails == (goal.budget is some(budget) and evaluations > budget)
  claim if succeeds {
    every error: F64 {
      result.tally.times_counted(error) == regions.count(region => identical(region.error, error))
    }
  }

  goal.check_budget(evaluations)
  var tally = Tally(), values = ValueSum(goal.is_relative())
  for region in regions {
    tally.add(region)
    values.add_all([region.value])
  }

  var ledger = Ledger {
    goal,
    tally,
    values,
    in_progress: List.filled(workers, Batch {}),
    evaluations,
    sampled: evaluations,
  }

  ledger.decide()
  ledger
}

// The total estimated error.
pub fn Ledger.error(self) -> F64 { @tally.error() }

// The weighted sum so far, if the goal is relative.
pub fn Ledger.total(self) -> F64 { @values.value() }

// A relative tolerance moves with the total, up or down, at each hand-in.
fn Ledger.tolerance(self) -> F64 { @goal.tolerance_for(@total()) }

// Whether a region with this error is worth halving now. Ask only while there's no verdict.
pub fn Ledger.is_urgent(self, error: F64) -> Bool { band(error) >= @tally.lowest_urgent_band() }

// Regions that are alike, which a worker would like to halve.
pub data Offer {
  error: F64,  // None of them has more than this, and all are in its band.
  cost: Int,   // The evaluations that halving one of them takes.
  regions: Size = 1,
} where cost > 0 and regions > 0

pub fn Offer.of(region: Region) -> Offer { Offer { error: region.error, cost: region.cost() } }

pub fn Offer.total_cost(self) -> Int { @cost * @regions }

// Takes a worker's most urgent regions, worst first, and returns how many of them it's to halve.
pub fn Ledger.check_out(edit self, worker: Size, offered: [Offer]) -> Size {
  require @in_progress[worker].regions == 0
  claim result <= offered.sum(offer => offer.regions) and @in_progress[worker].regions == result

  // A region's error still counts while it's in progress.
  claim identical(@tally, old @tally) and identical(@goal, old @goal)
  claim is_same_for_others(@in_progress, old @in_progress, worker)
  claim if old @verdict is not none { @verdict == old @verdict }

  // Only urgent regions go out, and one isn't held back while the run needs it and can pay for it.
  claim if result > 0 {
    result <= offered.sum(offer => if band(offer.error) >= (old @tally).lowest_urgent_band() {
      offer.regions
    } else {
      0
    })
  }

  claim if offered.first() is some(offer) and (old self).should_grant(offer) { result > 0 }

  if @verdict is not none or @exhausted is not none { return 0 }

  // A verdict waits for every batch to be back, which among busy workers may not happen by chance.
  if @is_out_of_precision() { return 0 }

  (lowest_band, excess) = (@tally.lowest_urgent_band(), @excess())
  var batch = Batch {}, allowance = @allowance()
  for offer in offered {
    if band(offer.error) < lowest_band or batch.error >= excess or allowance <= 0 { break }
    most = min(offer.regions, allowance.ceil_div(offer.cost))
    needed = ((excess - batch.error) / offer.error).ceil().to_int_clamped(1, most)
    granted = min(needed, @affordable(offer.cost, batch) else needed)
    allowance -= granted * offer.cost
    batch.regions += granted
    batch.evaluations += granted * offer.cost
    batch.error += F64(granted) * offer.error
    if granted < needed { @exhausted = :budget }
    if granted < offer.regions { break }
  }

  @evaluations += batch.evaluations
  @in_progress[worker] = batch
  if @exhausted is not none { @decide() }
  batch.regions
}

spec fn Ledger.should_grant(self, offer: Offer) -> Bool {
  @verdict is none
    and @exhausted is none
    and not @is_out_of_precision()
    and @is_urgent(offer.error)
    and @excess() > 0.0
    and if @goal.budget is some(budget) { @evaluations + offer.cost <= budget }
}

// Once the regions in progress hold all the error that's over the tolerance, no more may be needed.
fn Ledger.excess(self) -> F64 {
  @error() - @tolerance() - math.sum_of(@in_progress, batch => batch.error)
}

// A batch may always take about this many evaluations.
pub const small_batch = 8192

// Beyond that, it takes at most this part of the budget that's left. Otherwise the run would end on
// many new halves, with no evaluations left for those that turned out worse than their parents.
const parts_of_budget = 32

// A batch takes no more regions once it has this many evaluations.
fn Ledger.allowance(self) -> Int {
  budget = @goal.budget else return Int.max_value()
  max(small_batch, (budget - @evaluations) / parts_of_budget)
}

// How many more regions of this cost the budget covers after this batch, if there is one.
fn Ledger.affordable(self, cost: Int, batch: Batch) -> Int? {
  ((try @goal.budget) - @evaluations - batch.evaluations) / cost
}

// Two sums of one batch's errors differ by less than this factor, in whatever order they're added.
const rounding_margin = 1.0 + 1e-9

// Replaces the errors and values of a worker's batch with those of their halves.
pub fn Ledger.hand_in(edit self, worker: Size, receipt: Receipt) {
  require 0 < receipt.halved, receipt.halved == @in_progress[worker].regions
  require receipt.taken_off <= @in_progress[worker].error * rounding_margin
  require receipt.evaluations == @in_progress[worker].evaluations
  claim @sampled == old @sampled + receipt.evaluations
  claim @in_progress[worker].regions == 0 and identical(@goal, old @goal)
  claim is_same_for_others(@in_progress, old @in_progress, worker)

  claim every error: F64 {
    @tally.times_counted(error)
      == (old @tally).times_counted(error) + receipt.change.times_counted(error)
  }

  claim every key: Int {
    @tally.open_in(key) == (old @tally).open_in(key) + receipt.change.open_in(key)
  }

  // Success isn't withheld.
  claim if @is_idle() and @error() <= @tolerance() { @verdict == :converged }

  @tally.merge(receipt.change)
  @values.merge(receipt.value_change)
  @sampled += receipt.evaluations
  @in_progress[worker] = Batch {}
  @decide()
}

// Ends the run as soon as the regions in progress are back.
pub fn Ledger.run_out_of(edit self, resource: Resource) {
  claim identical(@tally, old @tally) and identical(@goal, old @goal)

  @exhausted = resource
  @decide()
}

spec fn is_same_for_others(after: [Batch], before: [Batch], worker: Int) -> Bool {
  after.size == before.size
    and every other in 0..after.size { other == worker or identical(after[other], before[other]) }
}

fn Ledger.is_idle(self) -> Bool { @in_progress.all(batch => batch.regions == 0) }

fn Ledger.decide(edit self) {
  // Halves may turn out worse than their parent seemed, so nothing is decided until all are back.
  if not @is_idle() { return }

  if @error() <= @tolerance() {
    @verdict = :converged
  } else if @is_out_of_precision() {
    @verdict = :out_of(:precision)
  } else if @exhausted is some(resource) {
    @verdict = :out_of(resource)
  }
}

// When the settled regions alone exceed the tolerance, it can't be met. The run still goes on until
// they hold most of the error, so that its answer is about the best that doubles allow.
fn Ledger.is_out_of_precision(self) -> Bool {
  settled = @tally.settled_error.value()

  // The open regions may still add as much as their error to the total, and so raise the tolerance.
  open = @tally.open_error.value()
  settled >= open and settled > @goal.tolerance_for(@total().abs() + open)
}
