// Counts packed regions by their grade, for a receipt.
import ./ledger { Group, band }
import ./packing { Grade, Words, ranks }
import ./rows { has_lane, lanes }

// A count has the number of regions above this bit, and the sum of their errors' last bits below
// it.
const count_shift = 42

// There's a count for each grade, but one without its fine flag.
const kinds = 2 * ranks

pub type Census { counts: List<u64> = [], in_use: List<Grade> = [] }

pub fn Census.new() -> Census { Census {} }

// Counts the regions in the chosen lanes.
pub simd fn Census.add_row(edit self, grades: Words, coarse: Words, chosen: u32) {
  var additions = [u64(0); lanes]
  for k in 0..lanes {
    addition = (u64(1) << count_shift) | packing.last_error_bits(coarse[k])
    additions[k] = if has_lane(chosen, k) { addition } else { 0 }
  }

  @counts.grow_to(kinds, 0)
  edit counts = @counts[..kinds]
  for k in 0..lanes {
    kind = Int(grades[k] % kinds)
    if counts[kind] == 0 and additions[k] != 0 { @in_use.push(u16(kind)) }
    counts[kind] += additions[k]
  }
}

// Returns all that's been counted, and starts again.
pub fn Census.take_groups(edit self) -> List<Group> {
  var groups = List<Group>()
  while @in_use.pop() is some(grade) {
    count = replace(edit @counts[grade], 0)
    regions = Int(count >> count_shift)
    groups.push(Group {
      band: band(packing.error_of(grade, 0)),
      is_settled: packing.is_settled(grade),
      regions,
      error: packing.sum_of_errors(grade, regions, count % (u64(1) << count_shift)),
    })
  }

  groups
}
