// Runs the workers, each on its own thread, around one coordinator.
import cores
import server/config
import ./goal { Goal }
import ./ledger { Ledger, Offer, Verdict }
import ./receipt { Receipt }
import ./region { Spot }
import ./rule
import ./sampler { Sampler }
import ./summary { Summary, Sums }
import ./term { Term }
import ./trading { Mail, collected, posted, wakeup }
import ./worker { Worker }

pub type Threads = Int where 1 <= it <= 256  // The runtime starts no more than this.

pub data Outcome { verdict: Verdict, summary: Summary }

locked port Coordinator = Run { check_out, hand_in, abandon, is_over, retire, outcome }

type Run {
  ledger: Ledger,
  turned_away: List<F64?>,     // For each worker that's waiting for a batch, its worst error.
  is_abandoned: Bool = false,  // A worker has failed, so its batch will never come back.
  sums: Sums = Sums.of([]),    // Of the workers that have retired.
}

fn Run.check_out(edit self, worker: Size, offered: [Offer]) -> Size {
  if @is_over() { return 0 }

  granted = @ledger.check_out(worker, offered)
  @turned_away[worker] = if granted == 0 { offered[0].error } else { none }
  if @is_over() { @wake_workers() }
  granted
}

fn Run.hand_in(edit self, worker: Size, receipt: Receipt, has_memory: Bool) {
  @ledger.hand_in(worker, receipt)
  if not has_memory { @ledger.run_out_of(:memory) }
  @wake_workers()
}

fn Run.abandon(edit self) {
  @is_abandoned = true
  @wake_workers()
}

// Wakes those whose regions have become urgent, or all of them if the run is over.
fn Run.wake_workers(edit self) {
  for worker in 0..@turned_away.size {
    if @is_over() or (@turned_away[worker] is some(error) and @ledger.is_urgent(error)) {
      @turned_away[worker] = none
      wakeup(worker).wake_all()
    }
  }
}

fn Run.is_over(self) -> Bool { @is_abandoned or @ledger.verdict is not none }

fn Run.retire(edit self, sums: Sums) { @sums.merge(sums) }

fn Run.outcome(self, terms: [Term]) -> Outcome {
  // Success is judged on the very error and total that are reported.
  claim if result.verdict == :converged {
    (total, goal) = (result.summary.total, @ledger.goal)
    total.error <= goal.tolerance
      or (goal.relative is some(fraction) and total.error <= fraction * total.value.abs())
  }

  claim if @ledger.goal.budget is some(budget) { result.summary.total.evaluations <= budget }
  claim result.summary.total.evaluations == @ledger.sampled

  verdict = @ledger.verdict else panic("workers retire only after a verdict")
  summary = @sums.summarize(terms)
  if summary.total.error != @ledger.error() or summary.total.evaluations != @ledger.evaluations {
    panic("the ledger doesn't match the regions")
  }

  if @ledger.goal.is_relative() and summary.total.value.bits() != @ledger.total().bits() {
    panic("the ledger's total doesn't match the regions")
  }

  Outcome { verdict, summary }
}

pub fn solve(terms: [Term], goal: Goal, threads: Threads) -> Outcome {
  // Not even the first estimates are made unless the budget covers them.
  claim before Sampler.whole_domains(_) {
    if goal.budget is some(budget) {
      terms.sum(term => rule.sample_count(term.domain.size)) <= budget
    }
  }

  // The ledger judges by the caller's goal.
  claim before Ledger.new(given, _, _, _) { identical(given, goal) }

  goal.check_budget(terms.sum(term => rule.sample_count(term.domain.size)))
  var sampler = Sampler(terms, goal.is_relative())
  wholes = sampler.whole_domains()
  ledger = Ledger(goal, threads, wholes, sampler.evaluations)
  run = Run { ledger, turned_away: List.filled(threads, none) }
  with Coordinator = run, Mail = trading.mailboxes(threads) {
    cores.each(threads, id => {
      var worker = Worker(terms, goal.is_relative())
      for index in id..wholes.size by threads { worker.add(:one(wholes[index])) }
      work(edit worker, id, threads)
      Coordinator.retire(worker.add_up())
    })

    // A worker's last trade can reach a neighbor that has already retired.
    for id in 0..threads {
      Coordinator.retire(Sums.of(Mail.collect(id, 0.0).flat_map(lot => lot.regions())))
    }

    Coordinator.outcome(terms)
  }
}

fn work(edit worker: Worker, id: Size, threads: Threads) {
  // Through any number of batches and trades, a worker gains and loses points only by the mail.
  claim if succeeds {
    every spot: Spot {
      worker.coverage(spot) + posted(spot) == (old worker).coverage(spot) + collected(spot)
    }
  }

  while wakeup(id).wait_for_item(() => next_turn(edit worker, id)) is :ok(:halve) {
    invariant every spot: Spot {
      worker.coverage(spot) + posted(spot) == (old worker).coverage(spot) + collected(spot)
    }

    trading.trade(edit worker, id, threads)
    receipt = worker.finish_batch() catch failure {
      Coordinator.abandon()  // The failure cancels only the workers that are waiting.
      fail failure
    }

    Coordinator.hand_in(id, receipt, config.has_memory_for_growth())
  }
}

type Turn = halve | stop

// Returns none if the worker has to wait.
fn next_turn(edit worker: Worker, id: Size) -> Turn? {
  claim every spot: Spot {
    worker.coverage(spot) + posted(spot) == (old worker).coverage(spot) + collected(spot)
  }

  trading.receive(edit worker, id)
  if worker.start_batch(offered => Coordinator.check_out(id, offered)) { return :halve }
  if Coordinator.is_over() { :stop } else { none }
}
