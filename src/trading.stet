// Workers sit in a ring, and pass urgent regions to neighbors that have less urgent ones. Each has
// a mailbox with its own lock, so a trade holds up nobody else.
import tasks
import ./lot { Lot, coverage_of }
import ./region { Spot }
import ./worker { Worker }

// The first argument of each operation picks the mailbox.
pub locked port Mail = Mailbox { post, collect, urgency }

const wakeups = tasks.Notify.new()

// What an idle worker waits on. Each has its own, so that one change doesn't wake them all.
pub fn wakeup(worker: Int) -> tasks.Notify { wakeups.derive(worker) }

pub type Mailbox {
  lots: List<Lot> = [],
  worst_error: F64 = 0.0,  // Among these lots, and those that the owner had when it last looked.
}

pub fn mailboxes(workers: Size) -> List<Mailbox> { List.filled(workers, Mailbox {}) }

fn Mailbox.post(edit self, _owner: Int, take lots: List<Lot>) {
  claim identical(@lots, old @lots + old lots)

  @worst_error = max(@worst_error, worst_of(lots))
  @lots.append(lots)
}

fn Mailbox.collect(edit self, _owner: Int, owners_urgency: F64) -> List<Lot> {
  claim identical(result, old @lots) and @lots.is_empty()

  @worst_error = max(owners_urgency, worst_of(@lots))
  replace(edit @lots, [])
}

fn Mailbox.urgency(self, _owner: Int) -> F64 { @worst_error }

fn worst_of(lots: [Lot]) -> F64 { lots.max_by(lot => lot.urgency())?.urgency() else 0.0 }

// The coverage of the lots that a call has put in the mail so far, and of those that it has taken.
pub spec fn posted(spot: Spot) -> Int {
  Mail.post.calls.sum(call => coverage_of(call.args.lots, spot))
}

pub spec fn collected(spot: Spot) -> Int {
  Mail.collect.calls.sum(call => if call.result is some(lots) {
    coverage_of(lots, spot)
  } else {
    0
  })
}

pub fn receive(edit worker: Worker, id: Size) {
  claim every spot: Spot {
    worker.coverage(spot) + posted(spot) == (old worker).coverage(spot) + collected(spot)
  }

  worker.add_all(Mail.collect(id, worker.urgency()))
}

// Call this only while no halves await their receipt. If one left before that was handed in, a
// neighbor could take its error off the ledger before it was on it.
fn share(edit worker: Worker, id: Size, workers: Size) {
  claim every spot: Spot {
    worker.coverage(spot) + posted(spot) == (old worker).coverage(spot) + collected(spot)
  }

  for neighbor in neighbors(id, workers) {
    spare = worker.give_up_spare(Mail.urgency(neighbor))
    if spare.is_empty() { continue }
    Mail.post(neighbor, spare)
    wakeup(neighbor).wake_all()
  }
}

// Trades what's left once a worker has started a batch. Its very worst regions are in the batch, so
// they can't sit in a mailbox while every other worker waits for them to be halved.
pub fn trade(edit worker: Worker, id: Size, workers: Size) {
  claim every spot: Spot {
    worker.coverage(spot) + posted(spot) == (old worker).coverage(spot) + collected(spot)
  }

  receive(edit worker, id)  // This tells the neighbors how urgent its next batch is.
  if worker.has_full_batch { share(edit worker, id, workers) }
}

fn neighbors(id: Size, workers: Size) -> List<Int> {
  match workers {
    1 => []
    2 => [1 - id]
    else => [(id + 1) % workers, (id - 1).floor_mod(workers)]
  }
}
