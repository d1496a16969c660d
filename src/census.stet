// Counts packed regions by their grade, for a receipt.
import ./ledger { Group, band }
import ./packing { Grade, Words, ranks }
import ./rows { has_lane, lanes }

// A count has the number of regions above this bit, and the sum of their errors' last bits below
// it.
const count_shift = 42

// There's a count for each grade, but for its fine flag.
const kinds = 2 * ranks

// Only the ranks from the lowest to the highest in any lane have counts that aren't 0.
pub type Census {
  counts: List<u64> = [],
  lowest: Words = [ranks; lanes],
  highest: Words = [0; lanes],
}

pub fn Census.new() -> Census { Census {} }

// Counts the regions in the chosen lanes.
pub simd fn Census.add_row(edit self, grades: Words, coarse: Words, chosen: u32) {
  var additions = [u64(0); lanes]
  for k in 0..lanes {
    (is_chosen, rank) = (has_lane(chosen, k), grades[k] % ranks)
    addition = (u64(1) << count_shift) | packing.last_error_bits(coarse[k])
    additions[k] = if is_chosen { addition } else { 0 }
    @lowest[k] = if is_chosen { min(@lowest[k], rank) } else { @lowest[k] }
    @highest[k] = if is_chosen { max(@highest[k], rank) } else { @highest[k] }
  }

  @counts.grow_to(kinds, 0)
  edit counts = @counts[..kinds]
  for k in 0..lanes { counts[Int(grades[k] % kinds)] += additions[k] }
}

// Returns all that's been counted, and starts again.
pub fn Census.take_groups(edit self) -> List<Group> {
  var groups = List<Group>()
  (lowest, highest) = (@lowest.min() else ranks, @highest.max() else 0)
  for rank in Int(lowest)..=Int(highest) {
    for grade in [u16(rank), u16(rank + ranks)] {
      count = replace(edit @counts[grade], 0)
      if count != 0 { groups.push(group_of(grade, count)) }
    }
  }

  @lowest.fill(ranks)
  @highest.fill(0)
  groups
}

fn group_of(grade: Grade, count: u64) -> Group {
  regions = Int(count >> count_shift)
  Group {
    band: band(packing.error_of(grade, 0)),
    is_settled: packing.is_settled(grade),
    regions,
    error: packing.sum_of_errors(grade, regions, count % (u64(1) << count_shift)),
  }
}
