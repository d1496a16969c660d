// One thread's regions. Nothing here is shared, so none of it takes a lock.
import ./ledger { Offer, Receipt }
import ./region { Region, Sampler }
import ./region_heap { RegionHeap }
import ./term { Term }

// A batch takes about this many evaluations, which is long beside the locking that it needs.
const batch_evaluations = 8192

// A batch leaves out regions with less than this share of its worst one's error, since that one's
// halves may well be more urgent than they are.
const share_of_worst = 0.25

// A region is traded only if it's this many times as urgent as any that the neighbor has, so that
// regions don't go back and forth.
const trade_margin = 1.25
const max_traded = 64

pub type Worker {
  sampler: Sampler,
  waiting: RegionHeap = RegionHeap(),
  in_progress: List<Region> = [],
  settled: List<Region> = [],
}

pub fn Worker.new(terms: [Term]) -> Worker { Worker { sampler: Sampler(terms) } }

pub fn Worker.add(edit self, take region: Region) {
  if region.is_settled() { @settled.push(region) } else { @waiting.push(region) }
}

// Offers the most urgent regions to `check_out`, which says how many of them to start on. Returns
// whether there were any.
pub fn Worker.start_batch(edit self, check_out: fn([Offer]) -> Size) -> Bool {
  require @in_progress.is_empty()

  var cost = 0
  while cost < batch_evaluations and @waiting.peek() is some(next) {
    if @in_progress.first() is some(worst) and next.error < share_of_worst * worst.error { break }
    cost += next.cost()
    @in_progress.push(@take_most_urgent())
  }

  if @in_progress.is_empty() { return false }
  granted = check_out(@in_progress.map(region => Offer.of(region)))
  for region in take @in_progress.split_off(granted) { @add(region) }
  granted > 0
}

// Halves each region in progress, and keeps the halves.
pub fn Worker.finish_batch(edit self) -> Receipt {
  var receipt = Receipt()
  while @in_progress.pop() is some(region) {
    error = region.error
    (lower, upper) = @sampler.halve(region)
    receipt.record(error, lower, upper)
    @add(lower)
    @add(upper)
  }

  receipt
}

// The largest error among the waiting regions, or 0 if there are none.
pub fn Worker.urgency(self) -> F64 { @waiting.peek()?.error else 0.0 }

// Removes every second one of the regions that are clearly more urgent than a neighbor's, so that
// both workers are left with urgent work.
pub fn Worker.give_up_spare(edit self, neighbors_urgency: F64) -> List<Region> {
  threshold = trade_margin * neighbors_urgency
  var kept = List<Region>(), spare = List<Region>()
  while spare.size < max_traded and @urgency() > threshold {
    region = @take_most_urgent()
    if kept.size == spare.size { kept.push(region) } else { spare.push(region) }
  }

  for region in take kept { @add(region) }
  spare
}

fn Worker.take_most_urgent(edit self) -> Region { @waiting.pop() else panic("a region is waiting") }

pub fn Worker.visit(self, visitor: fn(Region)) {
  @waiting.visit(visitor)
  for region in @in_progress { visitor(region) }
  for region in @settled { visitor(region) }
}
