import random
import ./cell { Cell, Span }
import ./goal { Goal }
import ./ledger { Ledger }
import ./region { Region }
import ./sampler { Sampler }
import ./term { parse_terms }
import ./textbook

test neighbors {
  0, 1 => []
  1, 2 => [0]
  0, 5 => [1, 4]
  4, 5 => [0, 3]
}

test "an idle neighbor gets every second urgent region, and a busier one gets none"
    with Mail = mailboxes(3) {
  terms = parse_terms([5, 4, 3, 2, 1].map(weight => "{weight} log() 0..1").join("\n"))
  var sampler = Sampler(terms), worker = Worker(terms)
  for region in sampler.whole_domains() { worker.add(:one(region)) }
  _ = Mail.collect(2, worker.urgency())

  share(edit worker, 0, 3)
  expect Mail.collect(1, 0.0).flat_map(lot => lot.regions()).map(region => region.term) == [1, 3]
  expect Mail.collect(2, 0.0).is_empty()
  expect worker.regions().map(region => region.term).sorted() == [0, 2, 4]
}

// A span's ends, in units of 2^-60.
fn ends(span: Span) -> (Int, Int) {
  unit = 1 << (60 - span.depth)
  (span.numerator * unit, (span.numerator + 1) * unit)
}

fn overlap(a: Span, b: Span) -> Bool { ends(a).0 < ends(b).1 and ends(b).0 < ends(a).1 }

// Cells cover the unit square exactly once if they're inside it, are apart, and have its area.
fn tile_the_square(cells: [Cell]) -> Bool {
  var area: i128 = 0
  for at, cell in cells {
    [x, y] = cell.spans else return false
    if ends(x).1 > 1 << 60 or ends(y).1 > 1 << 60 { return false }
    if cells[..at].any(other => overlap(x, other.spans[0]) and overlap(y, other.spans[1])) {
      return false
    }

    area += i128(ends(x).1 - ends(x).0) * (ends(y).1 - ends(y).0)
  }

  area == i128(1 << 60) * (1 << 60)
}

fn every_region(workers: [Worker]) -> List<Region> {
  var regions = List<Region>()
  for id, worker in workers {
    in_the_mail = Mail.collect(id, worker.urgency())
    Mail.post(id, in_the_mail)
    regions += in_the_mail.flat_map(lot => lot.regions()) + worker.regions()
  }

  regions
}

type WorkerId = Int where 0 <= it < 3

const squares = "1 gaussian(0.3, 0.1) 0..1 0..1\n-2 cosine(9) 0..1 0..1"

// Each turn starts or finishes a batch. Returns how many piles were traded.
fn take_turns(turns: [WorkerId], goal: Goal, check: fn([Region], Ledger)) -> Int {
  terms = parse_terms(squares)
  var sampler = Sampler(terms, goal.is_relative())
  var workers = List.filled_by(3, _ => Worker(terms, goal.is_relative()))
  wholes = sampler.whole_domains()
  for region in wholes { workers[0].add(:one(region)) }
  var ledger = Ledger(goal, 3, wholes, sampler.evaluations)

  var is_busy = [false; 3], piles_traded = 0
  for id in turns {
    if is_busy[id] {
      ledger.hand_in(id, workers[id].finish_batch())
      is_busy[id] = false
    } else {
      for lot in take Mail.collect(id, workers[id].urgency()) {
        piles_traded += Int(lot is :many(_))
        workers[id].add(lot)
      }

      is_busy[id] = workers[id].start_batch(offered => ledger.check_out(id, offered))
      if is_busy[id] { share(edit workers[id], id, 3) }
    }

    check(every_region(workers), ledger)
  }

  piles_traded
}

fn tile_both_squares(regions: [Region]) -> Bool {
  [0, 1].all(index => tile_the_square(regions.filter(it => it.term == index).map(it => it.cell)))
}

test "in any order of turns, the regions tile each domain and the ledger has all their error" (
  turns: [WorkerId; 60],
) with Mail = mailboxes(3) {
  _ = take_turns(turns, Goal { tolerance: 1e-3 }, (regions, ledger) => {
    expect ledger.error() == textbook.total_error(regions) and tile_both_squares(regions)
  })
}

// Checks the same over enough turns that most regions are in piles, and returns how many were
// traded.
fn take_many_turns(seed: Int, goal: Goal = Goal { tolerance: 1e-7 }) -> Int {
  var rng = random.new(seed), turns = List<WorkerId>(), last = List<Region>()
  for _ in 0..40 {
    var round: List<WorkerId> = [0, 0, 1, 1, 2, 2]
    rng.shuffle(edit round)
    turns += round
  }

  piles_traded = take_turns(turns, goal, (regions, ledger) => {
    expect ledger.error() == textbook.total_error(regions)
    if goal.is_relative() { expect ledger.total() == textbook.total_value(regions) }
    last = copy regions
  })

  expect tile_both_squares(last)
  piles_traded
}

test "regions that are halved in piles tile each domain, and the ledger has all their error" (
  seed: Int,
) with Mail = mailboxes(3) {
  _ = take_many_turns(seed)
}

test "traded piles tile each domain, and the ledger has all their error" with Mail = mailboxes(3) {
  expect take_many_turns(each(1, 2)) > 0
}

test "with a relative tolerance, the ledger has all the regions' value" with Mail = mailboxes(3) {
  expect take_many_turns(each(1..=4), Goal { relative: 1e-7 }) > 0
}
