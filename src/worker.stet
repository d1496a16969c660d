// One thread's regions. Nothing here is shared, so none of it takes a lock.
import ./census { Census }
import ./ledger { Offer, small_batch }
import ./lot { Lot, coverage_of }
import ./packing { Layout }
import ./pile { Pile }
import ./pile_heap { PileHeap, Shelf }
import ./pile_sampler { PileSampler }
import ./receipt { Receipt }
import ./region { Region, Spot }
import ./region_heap { RegionHeap }
import ./rows { lanes }
import ./sampler { Sampler }
import ./summary { Sums }
import ./tally { Group, band }
import ./term { Term }
import ./value_sum { ValueSum }

part proofs/worker

// A batch takes about this much effort, which is long beside the locking that it needs.
const batch_effort = 8192

// Halves that turn out worse than their parent wait for the batch to end. So beyond a small size, a
// batch takes at most this part of the evaluations that the worker has spent.
const parts_of_spent = 64

// A batch leaves out regions with less than this share of its worst one's error, since that one's
// halves may well be more urgent than they are.
const share_of_worst = 0.25

// A region is traded only if it's this many times as urgent as any that the neighbor has, so that
// regions don't go back and forth.
const trade_margin = 1.1
const max_traded = 64

// Piles pay only for a term with many regions, so a worker first halves this many one at a time.
const halvings_before_piles = 32

// How a worker keeps a term's regions. Those that can't be packed are always loose.
type Keeping = loose(halvings: Int) | on(Shelf)

pub type Worker {
  terms: [Term],
  sampler: Sampler,
  pile_sampler: PileSampler = PileSampler(),
  census: Census = Census(),
  value_change: ValueSum,               // What the batch has done to the total so far.
  keeping: Map<Size, Keeping> = Map(),  // For each term that it has worked on.
  waiting: RegionHeap = RegionHeap(),
  settled: List<Region> = [],
  piles: PileHeap = PileHeap(),  // Both waiting and settled.
  in_progress: List<Lot> = [],
  pub readonly has_full_batch: Bool = false,  // Whether the batch is as large as it may be.
  spent: Int = 0,                             // Evaluations, including the batch's.
}

// How many of its regions hold the spot, whether they're waiting, settled or in progress.
pub spec fn Worker.coverage(self, spot: Spot) -> Int {
  @waiting.coverage(spot)
    + loose_coverage(@settled, spot)
    + @piles.coverage(spot)
    + coverage_of(@in_progress, spot)
}

spec fn loose_coverage(regions: [Region], spot: Spot) -> Int {
  regions.sum(region => region.coverage(spot))
}

pub fn Worker.new(terms: [Term], is_relative: Bool = false) -> Worker {
  claim every spot: Spot { result.coverage(spot) == 0 }

  Worker { terms, sampler: Sampler(terms, is_relative), value_change: ValueSum(is_relative) }
}

pub fn Worker.add(edit self, take lot: Lot) {
  claim every spot: Spot {
    @coverage(spot) == (old self).coverage(spot) + (old lot).coverage(spot)
  }

  match take lot {
    :one(region) => if region.is_settled() { @settled.push(region) } else { @waiting.push(region) }
    :many(pile) => @piles.add(pile)
  }
}

pub fn Worker.add_all(edit self, take lots: List<Lot>) {
  claim every spot: Spot {
    @coverage(spot) == (old self).coverage(spot) + coverage_of(old lots, spot)
  }

  for lot in take lots { @add(lot) }
}

// Offers the most urgent regions to `check_out`, which says how many of them to start on. Returns
// whether there were any.
pub fn Worker.start_batch(edit self, check_out: fn([Offer]) -> Size) -> Bool {
  require @in_progress.is_empty()
  claim every spot: Spot { @coverage(spot) == (old self).coverage(spot) }

  (lowest, max_cost) = (share_of_worst * @urgency(), max(small_batch, @spent / parts_of_spent))
  var offered = List<Lot>(), effort = 0, cost = 0, is_full = false
  while not is_full and @urgency() >= lowest and @take_most_urgent() is some(lot) {
    invariant every spot: Spot {
      @coverage(spot) + coverage_of(offered, spot) == (old self).coverage(spot)
    }

    effort += lot.effort()
    cost += lot.offer().total_cost()
    is_full = effort >= batch_effort or cost >= max_cost
    offered.push(lot)
  }

  if offered.is_empty() { return false }
  offers = offered.map(lot => lot.offer())
  granted = check_out(offers)
  @has_full_batch = is_full and granted == offers.sum(offer => offer.regions)
  @start_on(offered, granted)
  granted > 0
}

// Starts on this many regions of the lots, and has the rest go on waiting.
fn Worker.start_on(edit self, take lots: List<Lot>, regions: Size) {
  claim every spot: Spot {
    @coverage(spot) == (old self).coverage(spot) + coverage_of(old lots, spot)
  }

  var left = regions
  for _at, lot in take lots {
    invariant every spot: Spot {
      @coverage(spot) == (old self).coverage(spot) + coverage_of((old lots)[.._at], spot)
    }

    offer = lot.offer()
    started = min(left, offer.regions)
    left -= started
    @spent += started * offer.cost
    if started == 0 {
      @add(lot)
    } else if started < offer.regions and lot is :many(pile) {
      var first = copy pile
      @piles.add(first.split_off(started))
      @in_progress.push(:many(first))
    } else {
      @in_progress.push(lot)
    }
  }
}

// Halves each region in progress, and keeps the halves.
pub fn Worker.finish_batch(edit self) -> Receipt {
  claim if succeeds { result.halved == (old @in_progress).sum(lot => lot.size()) }
  claim if succeeds { @in_progress.is_empty() }
  claim if succeeds {
    every spot: Spot { @coverage(spot) == (old self).coverage(spot) }
  }

  evaluations_before = @evaluations()
  var receipt = Receipt(), parents = List<Group>(), deferred = List<Region>()
  while @in_progress.pop() is some(lot) {
    invariant receipt.halved
        + parents.sum(group => group.regions)
        + deferred.size
        + @in_progress.sum(waiting => waiting.size())
      == (old @in_progress).sum(waiting => waiting.size())
    invariant every spot: Spot {
      @coverage(spot) + loose_coverage(deferred, spot) == (old self).coverage(spot)
    }

    if @in_progress.last() is some(:many(next)) { next.prefetch() }
    match take lot {
      :one(region) => @halve(region, edit receipt)
      :many(pile) => parents.push(@halve_pile(pile, edit deferred))
    }
  }

  spec all_deferred = deferred
  for _at, region in take deferred {
    invariant @in_progress.is_empty()
      and receipt.halved + parents.sum(group => group.regions) + all_deferred.size - _at
        == (old @in_progress).sum(lot => lot.size())
    invariant every spot: Spot {
      @coverage(spot) + loose_coverage(all_deferred[_at..], spot) == (old self).coverage(spot)
    }

    @halve(region, edit receipt)
  }

  receipt.record_groups(parents, @census.take_groups())
  receipt.record_evaluations(@evaluations() - evaluations_before)
  receipt.record_values(@value_change.take_all())
  receipt
}

// As its samplers have counted them.
fn Worker.evaluations(self) -> Int { @sampler.evaluations + @pile_sampler.evaluations }

fn Worker.halve(edit self, take region: Region, edit receipt: Receipt) {
  // The receipt swaps this region's error for those of the very halves that are kept.
  claim if succeeds {
    Receipt.record.calls.size == 1 and receipt.halved == old receipt.halved + 1
  }

  claim before Receipt.record(_, error, _, _) { identical(error, old region.error) }
  claim before Worker.keep(_, half, _) {
    any Receipt.record(_, _, lower, upper) returned _ {
      identical(half, if Worker.keep called { upper } else { lower })
    }
  }

  claim if succeeds {
    every spot: Spot {
      @coverage(spot) == (old self).coverage(spot) + (old region).coverage(spot)
    }
  }

  (value, error, shelf) = (region.value, region.error, @count_halving(region.term))
  var halves = @sampler.halve(region)
  if shelf is not none {
    halves = (packing.rounded(halves.0), packing.rounded(halves.1))
  }

  receipt.record(error, halves.0, halves.1)
  @value_change.add_all([halves.0.value, halves.1.value, -value])
  @keep(take halves.0, shelf)
  @keep(take halves.1, shelf)
}

fn Worker.keep(edit self, take region: Region, shelf: Shelf?) {
  claim every spot: Spot {
    @coverage(spot) == (old self).coverage(spot) + (old region).coverage(spot)
  }

  if shelf is some(own) and own.layout.pack(region) is some((packed, grade)) {
    @piles.push(own, packed, grade)
  } else {
    @add(:one(region))
  }
}

// Returns the term's shelf, once it has one.
fn Worker.count_halving(edit self, term: Size) -> Shelf? {
  claim every spot: Spot { @coverage(spot) == (old self).coverage(spot) }

  // Rows have no rule for one dimension, or for a product.
  if @terms[term].domain.size == 1 or @terms[term].plain_integrand() is none { return none }

  edit keeping = @keeping.get_or_insert(term, :loose(0))
  match keeping {
    :on(shelf) => return shelf
    :loose(halvings) => keeping = :loose(halvings + 1)
  }

  if keeping != :loose(halvings_before_piles + 1) { return none }
  @shelf(try Layout.of(@terms, term))
}

fn Worker.shelf(edit self, layout: Layout) -> Shelf {
  claim result.layout == layout
  claim every spot: Spot { @coverage(spot) == (old self).coverage(spot) }

  if @keeping.get(layout.term) is some(:on(shelf)) {
    if shelf.layout != layout { panic("a term has one layout") }
    return shelf
  }

  added = @piles.add_shelf(layout)
  @keeping[layout.term] = :on(added)
  added
}

// Returns the regions that were halved. Any that rows couldn't halve are added to `deferred`, for
// the scalar sampler to halve later in the same batch.
fn Worker.halve_pile(edit self, pile: Pile, edit deferred: List<Region>) -> Group {
  // Each region is either halved or deferred, and never both.
  claim result.regions + deferred.size == (old deferred).size + pile.size()
  claim @census.regions() == (old @census).regions() + 2 * result.regions
  claim every spot: Spot {
    @coverage(spot) + loose_coverage(deferred, spot)
      == (old self).coverage(spot) + loose_coverage(old deferred, spot) + pile.coverage(spot)
  }

  shelf = @shelf(pile.layout)
  var halved = Group { band: band(pile.urgency()) }
  for row in 0..pile.size().ceil_div(lanes) {
    invariant halved.regions + deferred.size == (old deferred).size + min(row * lanes, pile.size())
    invariant every spot: Spot {
      @coverage(spot) + loose_coverage(deferred, spot)
        == (old self).coverage(spot)
          + loose_coverage(old deferred, spot)
          + pile.coverage_before(min(row * lanes, pile.size()), spot)
    }

    start = row * lanes
    (done, error) = @pile_sampler.halve_row(@terms[pile.layout.term], pile, start)
    halved.regions += rows.size_of(done)
    halved.error += error
    if @value_change.is_kept() { @pile_sampler.add_value_change(done, edit @value_change) }
    prove every spot: Spot {
      kept = pile.layout.coverage_of_lanes(@pile_sampler.halves[0].regions, done, lanes, spot)
        + pile.layout.coverage_of_lanes(@pile_sampler.halves[1].regions, done, lanes, spot)
      pile.coverage_before(start, spot)
          + kept
          + coverage_of_deferred(pile, start, done, lanes, spot)
        == pile.coverage_before(min(start + lanes, pile.size()), spot)
    } by {
      halved_or_deferred(
        pile,
        start,
        done,
        @pile_sampler.halves[0].regions,
        @pile_sampler.halves[1].regions,
        lanes,
        spot,
      )
    }

    @keep_halves(shelf, done)
    defer_others(pile, start, done, edit deferred)
  }

  halved
}

// Keeps the halves that the pile sampler has just made in these lanes.
inline fn Worker.keep_halves(edit self, shelf: Shelf, done: u32) {
  proved require @pile_sampler.halves[0].is_graded() and @pile_sampler.halves[1].is_graded()
  claim @census.regions() == (old @census).regions() + 2 * rows.count_lanes(done, lanes)
  claim every spot: Spot {
    @coverage(spot)
      == (old self).coverage(spot)
        + shelf.layout.coverage_of_lanes(@pile_sampler.halves[0].regions, done, lanes, spot)
        + shelf.layout.coverage_of_lanes(@pile_sampler.halves[1].regions, done, lanes, spot)
  }

  claim @pile_sampler.halves == old @pile_sampler.halves

  for halves in @pile_sampler.halves {
    @piles.push_row(shelf, halves.regions, halves.grades, done)
    @census.add_row(halves.grades, halves.regions.coarse, done)
  }
}

// Unpacks the row's regions that weren't halved.
inline fn defer_others(pile: Pile, start: Size, done: u32, edit deferred: List<Region>) {
  require start < pile.size()
  proved require every k in 0..lanes {
    if rows.has_lane(done, k) { start + k < pile.size() }
  }

  claim deferred.size + rows.count_lanes(done, lanes)
    == (old deferred).size + min(pile.size() - start, lanes)
  claim every spot: Spot {
    loose_coverage(deferred, spot)
      == loose_coverage(old deferred, spot) + coverage_of_deferred(pile, start, done, lanes, spot)
  }

  left = rows.first_lanes(pile.size() - start) & ~done
  prove every k in 0..lanes { rows.has_lane(left, k) == is_deferred(pile, start, done, k) }
  proof rows.lanes_add_up(left, done, pile.size() - start, lanes)
  if left == 0 {
    proof none_deferred(pile, start, done, lanes)
    return
  }

  for k in 0..lanes {
    invariant deferred.size == (old deferred).size + rows.count_lanes(left, k)

    if rows.has_lane(left, k) { deferred.push(pile.region(start + k)) }
  }
}

// About the largest error among the waiting regions, or 0 if there are none.
pub fn Worker.urgency(self) -> F64 {
  max(@waiting.peek()?.error else 0.0, @piles.urgency() else 0.0)
}

// Removes every second one of the lots that are clearly more urgent than a neighbor's, so that
// both workers are left with urgent work.
pub fn Worker.give_up_spare(edit self, neighbors_urgency: F64) -> List<Lot> {
  claim every spot: Spot {
    @coverage(spot) + coverage_of(result, spot) == (old self).coverage(spot)
  }

  threshold = trade_margin * neighbors_urgency
  var kept = List<Lot>(), spare = List<Lot>()
  while spare.size < max_traded and @urgency() > threshold and @take_most_urgent() is some(lot) {
    invariant every spot: Spot {
      @coverage(spot) + coverage_of(kept, spot) + coverage_of(spare, spot)
        == (old self).coverage(spot)
    }

    if kept.size == spare.size { kept.push(lot) } else { spare.push(lot) }
  }

  @add_all(kept)
  spare
}

fn Worker.take_most_urgent(edit self) -> Lot? {
  claim every spot: Spot {
    @coverage(spot) + (if result is some(lot) { lot.coverage(spot) } else { 0 })
      == (old self).coverage(spot)
  }

  if @piles.urgency() is some(urgency) and urgency > (@waiting.peek()?.error else 0.0) {
    :many(try @piles.pop())
  } else {
    :one(try @waiting.pop())
  }
}

// Call this only between batches.
pub fn Worker.add_up(self) -> Sums {
  require @in_progress.is_empty()

  var sums = Sums.of(@settled)
  @waiting.visit(region => sums.add(region))
  @piles.visit(pile => sums.add_pile(pile))
  sums
}

// Lists every region that it holds, for tests. That takes several times the memory that they do.
pub fn Worker.regions(self) -> List<Region> {
  var regions = copy @settled
  @waiting.visit(region => regions.push(region))
  @piles.visit(pile => regions += pile.regions())
  for lot in @in_progress { regions += lot.regions() }
  regions
}
