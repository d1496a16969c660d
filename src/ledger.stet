// The coordinator's account of a run: the error of every region, which are being worked on, and
// whether the run is over. Workers check regions out in batches, and hand in a receipt for each.
import math { ExactSum }
import sorted { SortedMap }
import ./region { Region }

pub data Goal { tolerance: F64, budget: Int? = none }

pub type Resource = budget | memory | precision
pub type Verdict = converged | out_of(Resource)

// Errors shrink by many orders of magnitude. A rounded running sum would end up as nothing but the
// rounding of the first ones, so these sums are exact. An open region is one that hasn't settled.
type Tally {
  open_regions: SortedMap<Int, Int> = SortedMap(),  // How many have an error in each band.
  open_error: ExactSum = ExactSum.new(),
  settled_error: ExactSum = ExactSum.new(),
}

// An error's band is its binary exponent, so each band's errors are twice those of the one below.
pub fn band(error: F64) -> Int { Int(error.bits() >> 52) }

fn Tally.count(edit self, key: Int, change: Int) {
  edit regions = @open_regions.get_or_insert(key, 0)
  regions += change
  if regions == 0 { _ = @open_regions.remove(key) }
}

// Only a region that's nearly as bad as the worst one anywhere is worth halving. Without this, a
// worker with only good regions would waste evaluations while it waits for a trade.
fn Tally.lowest_urgent_band(self) -> Int {
  worst = @open_regions.last() else panic("a run that isn't over has an open region")
  worst.key - 1
}

fn Tally.add(edit self, region: Region) {
  if region.is_settled() {
    @settled_error.add(region.error)
  } else {
    @count(band(region.error), 1)
    @open_error.add(region.error)
  }
}

fn Tally.merge(edit self, other: Tally) {
  for entry in other.open_regions.iter() { @count(entry.key, entry.value) }
  @open_error.merge(other.open_error)
  @settled_error.merge(other.settled_error)
}

fn Tally.error(self) -> F64 {
  var total = copy @open_error
  total.merge(@settled_error)
  total.value()
}

// Regions whose errors are in one band, with the exact sum of those.
pub data Group { band: Int, is_settled: Bool = false, regions: Size = 0, error: F64 = 0.0 }

// What a batch changed. A worker adds it up by itself, so handing it in holds the lock briefly.
pub type Receipt { pub readonly halved: Size = 0, change: Tally = Tally {} }

pub fn Receipt.new() -> Receipt { Receipt {} }

// An error comes off the account only here and in record_groups, and both need its two halves.
pub fn Receipt.record(edit self, parent_error: F64, lower: Region, upper: Region) {
  @halved += 1
  @change.count(band(parent_error), -1)
  @change.open_error.add(-parent_error)
  @change.add(lower)
  @change.add(upper)
}

// The same for regions that were halved in piles.
pub fn Receipt.record_groups(edit self, parents: [Group], halves: [Group]) {
  require halves.sum(group => group.regions) == 2 * parents.sum(group => group.regions)

  for group in parents {
    @halved += group.regions
    @change.count(group.band, -group.regions)
    @change.open_error.add(-group.error)
  }

  for group in halves {
    if group.is_settled {
      @change.settled_error.add(group.error)
    } else {
      @change.count(group.band, group.regions)
      @change.open_error.add(group.error)
    }
  }
}

// Regions that are alike, which a worker would like to halve.
pub data Offer {
  error: F64,  // None of them has more than this, and all are in its band.
  cost: Int,   // The evaluations that halving one of them takes.
  regions: Size = 1,
} where cost > 0 and regions > 0

pub fn Offer.of(region: Region) -> Offer { Offer { error: region.error, cost: region.cost() } }

pub fn Offer.total_cost(self) -> Int { @cost * @regions }

// A batch may always take about this many evaluations.
pub const small_batch = 8192

// Beyond that, it takes at most this part of the budget that's left. Otherwise the run would end on
// many new halves, with no evaluations left for those that turned out worse than their parents.
const parts_of_budget = 32

// The regions that one worker has checked out.
data Batch { regions: Size = 0, error: F64 = 0.0 }

pub type Ledger {
  pub readonly goal: Goal,
  tally: Tally,                   // Every region, whether it's waiting or in progress.
  in_progress: List<Batch>,       // One for each worker.
  exhausted: Resource? = none,    // Once this is set, no more regions go out.
  pub readonly evaluations: Int,  // Including those that the batches in progress will take.
  pub readonly verdict: Verdict? = none,
}
  claim if @verdict == :converged { @tally.error() <= @goal.tolerance }
  claim if @verdict is not none {
    every batch in @in_progress { batch.regions == 0 }
  }
  claim if @goal.budget is some(budget) { @evaluations <= budget }

// The budget doesn't cover one estimate of each term.
pub data BudgetTooSmall { needed: Int }

// Opens the account with the first regions, and the evaluations that they took.
pub fn Ledger.new(goal: Goal, workers: Size, regions: [Region], evaluations: Int) -> Ledger {
  claim if succeeds { identical(result.goal, goal) }

  if goal.budget is some(budget) and evaluations > budget {
    fail BudgetTooSmall { needed: evaluations }
  }

  var tally = Tally {}
  for region in regions { tally.add(region) }
  var ledger = Ledger { goal, tally, in_progress: List.filled(workers, Batch {}), evaluations }
  ledger.decide()
  ledger
}

// The total estimated error.
pub fn Ledger.error(self) -> F64 { @tally.error() }

// Whether a region with this error is worth halving now. Ask only while there's no verdict.
pub fn Ledger.is_urgent(self, error: F64) -> Bool { band(error) >= @tally.lowest_urgent_band() }

// Takes a worker's most urgent regions, worst first, and returns how many of them it's to halve.
pub fn Ledger.check_out(edit self, worker: Size, offered: [Offer]) -> Size {
  require @in_progress[worker].regions == 0
  claim result <= offered.sum(offer => offer.regions) and @in_progress[worker].regions == result

  // A region's error still counts while it's in progress.
  claim identical(@tally, old @tally) and identical(@goal, old @goal)
  claim is_same_for_others(@in_progress, old @in_progress, worker)
  claim if old @verdict is not none { @verdict == old @verdict }

  if @verdict is not none or @exhausted is not none { return 0 }

  // A verdict waits for every batch to be back, which among busy workers may not happen by chance.
  if @is_out_of_precision() { return 0 }

  lowest_band = @tally.lowest_urgent_band()

  // Once the regions in progress hold all the error that's over the tolerance, no more may be
  // needed.
  excess = @error() - @goal.tolerance - math.sum_of(@in_progress, batch => batch.error)

  var batch = Batch {}, allowance = @allowance()
  for offer in offered {
    if band(offer.error) < lowest_band or batch.error >= excess or allowance <= 0 { break }
    most = min(offer.regions, allowance.ceil_div(offer.cost))
    needed = ((excess - batch.error) / offer.error).ceil().to_int_clamped(1, most)
    granted = min(needed, @affordable(offer.cost) else needed)
    @evaluations += granted * offer.cost
    allowance -= granted * offer.cost
    batch.regions += granted
    batch.error += F64(granted) * offer.error
    if granted < needed { @exhausted = :budget }
    if granted < offer.regions { break }
  }

  @in_progress[worker] = batch
  if @exhausted is not none { @decide() }
  batch.regions
}

// A batch takes no more regions once it has this many evaluations.
fn Ledger.allowance(self) -> Int {
  budget = @goal.budget else return Int.max_value()
  max(small_batch, (budget - @evaluations) / parts_of_budget)
}

// How many more regions of this cost the budget covers, if there is one.
fn Ledger.affordable(self, cost: Int) -> Int? { ((try @goal.budget) - @evaluations) / cost }

// Replaces the errors of a worker's batch with those of their halves.
pub fn Ledger.hand_in(edit self, worker: Size, receipt: Receipt) {
  require 0 < receipt.halved, receipt.halved == @in_progress[worker].regions
  claim @in_progress[worker].regions == 0 and identical(@goal, old @goal)
  claim is_same_for_others(@in_progress, old @in_progress, worker)

  // Success isn't withheld.
  claim if @is_idle() and @error() <= @goal.tolerance { @verdict == :converged }

  @tally.merge(receipt.change)
  @in_progress[worker] = Batch {}
  @decide()
}

// Ends the run as soon as the regions in progress are back.
pub fn Ledger.run_out_of(edit self, resource: Resource) {
  claim identical(@tally, old @tally) and identical(@goal, old @goal)

  @exhausted = resource
  @decide()
}

spec fn is_same_for_others(after: [Batch], before: [Batch], worker: Int) -> Bool {
  after.size == before.size
    and every other in 0..after.size { other == worker or identical(after[other], before[other]) }
}

fn Ledger.is_idle(self) -> Bool { @in_progress.all(batch => batch.regions == 0) }

fn Ledger.decide(edit self) {
  // Halves may turn out worse than their parent seemed, so nothing is decided until all are back.
  if not @is_idle() { return }

  if @error() <= @goal.tolerance {
    @verdict = :converged
  } else if @is_out_of_precision() {
    @verdict = :out_of(:precision)
  } else if @exhausted is some(resource) {
    @verdict = :out_of(resource)
  }
}

// When the settled regions alone exceed the tolerance, it can't be met. The run still goes on until
// they hold most of the error, so that its answer is about the best that doubles allow.
fn Ledger.is_out_of_precision(self) -> Bool {
  settled = @tally.settled_error.value()
  settled > @goal.tolerance and settled >= @tally.open_error.value()
}
