// Counts packed regions by the band of their error, for a receipt.
import ./ledger { Group }
import ./pile { Grade, first_settled_grade, grades_per_doubling }

const bands = first_settled_grade / grades_per_doubling

// Packed errors in one band add up exactly.
data Count { regions: Size = 0, error: F64 = 0.0 }

pub type Census {
  counts: List<Count> = [],  // For each band, and then for each again if they've settled.
  in_use: List<Size> = [],   // The counts that aren't 0.
}

pub fn Census.new() -> Census { Census { counts: List.filled(2 * bands, Count {}) } }

pub inline fn Census.add(edit self, grade: Grade, error: F64) {
  at = grade / grades_per_doubling
  edit count = @counts[at]
  if count.regions == 0 { @in_use.push(at) }
  count.regions += 1
  count.error += error
}

// Returns all that's been counted, and starts again.
pub fn Census.take_groups(edit self) -> List<Group> {
  var groups = List<Group>()
  while @in_use.pop() is some(at) {
    Count { regions, error } = replace(edit @counts[at], Count {})
    groups.push(Group { band: at % bands, is_settled: at >= bands, regions, error })
  }

  groups
}
