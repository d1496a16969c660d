// Runs the workers, each on its own thread, around one coordinator.
import cores
import tasks
import server/config
import ./ledger { Goal, Ledger, Receipt, Verdict }
import ./region { Region, Sampler }
import ./summary { Summary, Sums }
import ./term { Term }
import ./trading { Mail }
import ./worker { Worker }

pub type Threads = Int where 1 <= it <= 256  // The runtime starts no more than this.

pub data Outcome { verdict: Verdict, summary: Summary }

// Wakes idle workers after any change that may have given them something to do.
const changed = tasks.Notify.new()

locked port Coordinator = Run {
  check_out,
  hand_in,
  run_out_of_memory,
  abandon,
  is_over,
  retire,
  outcome,
}

type Run {
  ledger: Ledger,
  is_abandoned: Bool = false,  // A worker has failed, so its batch will never come back.
  sums: Sums = Sums.of([]),    // Of the workers that have retired.
}

fn Run.check_out(edit self, worker: Size, offered: [Region]) -> Size {
  if @is_abandoned { 0 } else { @ledger.check_out(worker, offered) }
}

fn Run.hand_in(edit self, worker: Size, receipt: Receipt) { @ledger.hand_in(worker, receipt) }

fn Run.run_out_of_memory(edit self) { @ledger.run_out_of(:memory) }

fn Run.abandon(edit self) { @is_abandoned = true }

fn Run.is_over(self) -> Bool { @is_abandoned or @ledger.verdict is not none }

fn Run.retire(edit self, sums: Sums) { @sums.merge(sums) }

fn Run.outcome(self, terms: [Term]) -> Outcome {
  // Success is judged on the very error that's reported.
  claim if result.verdict == :converged { result.summary.total.error <= @ledger.goal.tolerance }
  claim if @ledger.goal.budget is some(budget) { result.summary.total.evaluations <= budget }

  verdict = @ledger.verdict else panic("workers retire only after a verdict")
  summary = @sums.summarize(terms)
  if summary.total.error != @ledger.error() or summary.total.evaluations != @ledger.evaluations {
    panic("the ledger doesn't match the regions")
  }

  Outcome { verdict, summary }
}

pub fn solve(terms: [Term], goal: Goal, threads: Threads) -> Outcome {
  var sampler = Sampler(terms)
  wholes = sampler.whole_domains()
  ledger = Ledger(goal, threads, wholes, sampler.evaluations)
  with Coordinator = Run { ledger }, Mail = trading.mailboxes(threads) {
    cores.each(threads, id => {
      var worker = Worker(terms)
      for index in id..wholes.size by threads { worker.add(wholes[index]) }
      work(edit worker, id, threads)

      var sums = Sums.of([])
      worker.visit(region => sums.add(region))
      Coordinator.retire(sums)
    })

    // A worker's last trade can reach a neighbor that has already retired.
    for id in 0..threads { Coordinator.retire(Sums.of(Mail.collect(id, 0.0))) }

    Coordinator.outcome(terms)
  }
}

fn work(edit worker: Worker, id: Size, threads: Threads) {
  while changed.wait_for_item(() => next_turn(edit worker, id)) is :ok(:halve) {
    receipt = worker.finish_batch() catch failure {
      Coordinator.abandon()  // The failure cancels only the workers that are waiting.
      fail failure
    }

    if not config.has_memory_for_growth() { Coordinator.run_out_of_memory() }
    Coordinator.hand_in(id, receipt)
    trading.share(edit worker, id, threads)
    changed.wake_all()
  }

  changed.wake_all()  // This worker's own check-out may have ended the run.
}

type Turn = halve | stop

// Returns none if the worker has to wait.
fn next_turn(edit worker: Worker, id: Size) -> Turn? {
  trading.receive(edit worker, id)
  if worker.start_batch(offered => Coordinator.check_out(id, offered)) { return :halve }
  if Coordinator.is_over() { :stop } else { none }
}
