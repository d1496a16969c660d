// Counts packed regions by their grade, for a receipt.
import ./packing { Grade, Words, ranks }
import ./rows { has_lane, lanes }
import ./tally { Group, band }

// A count has the number of regions above this bit, and the sum of their errors' last bits below
// it.
const count_shift = 42

// There's a count for each grade, but for its fine flag.
const kinds = 2 * ranks

pub type Census {
  counts: List<u64> = [],
  lowest: Words = [ranks; lanes],
  highest: Words = [0; lanes],
}
  claim @counts.size == 0 or @counts.size == kinds

  // Only the ranks from the lowest to the highest in any lane have counts that aren't 0.
  claim every kind, count in @counts { count == 0 or is_within(@lowest, @highest, kind % ranks) }
  claim every k in 0..lanes { @highest[k] < ranks }

  // A sum of last bits never carries into its number of regions.
  claim every count in @counts { is_sound(count) }

spec fn is_within(lowest: Words, highest: Words, rank: Int) -> Bool {
  any k in 0..lanes { lowest[k] <= rank <= highest[k] }
}

spec fn is_sound(count: u64) -> Bool { last_bits_in(count) <= regions_in(count) * ((1 << 20) - 1) }

inline fn regions_in(count: u64) -> Size { Int(count >> count_shift) }

inline fn last_bits_in(count: u64) -> u64 { count % (u64(1) << count_shift) }

spec fn Census.count(self, kind: Int) -> u64 { @counts.get(kind) else 0 }

// How many regions it has counted.
pub spec fn Census.regions(self) -> Int { @counts.sum(count => regions_in(count)) }

// What the chosen lanes before `end` add to one kind's count.
spec fn added_to(kind: Int, grades: Words, coarse: Words, chosen: u32, end: Int) -> Int {
  if not 0 < end <= lanes { return 0 }
  is_counted = has_lane(chosen, end - 1) and grades[end - 1] % kinds == kind
  added_to(kind, grades, coarse, chosen, end - 1)
    + if is_counted {
      (1 << count_shift) + packing.last_error_bits(coarse[end - 1])
    } else {
      0
    }
}

pub fn Census.new() -> Census { Census {} }

// Counts the regions in the chosen lanes.
pub simd fn Census.add_row(edit self, grades: Words, coarse: Words, chosen: u32) {
  claim @regions() == (old self).regions() + rows.count_lanes(chosen, lanes)
  claim every kind in 0..kinds {
    @count(kind) == (old self).count(kind) + added_to(kind, grades, coarse, chosen, lanes)
  }

  var additions = [u64(0); lanes]
  for k in 0..lanes {
    (is_chosen, rank) = (has_lane(chosen, k), grades[k] % ranks)
    addition = (u64(1) << count_shift) | packing.last_error_bits(coarse[k])
    additions[k] = if is_chosen { addition } else { 0 }
    @lowest[k] = if is_chosen { min(@lowest[k], rank) } else { @lowest[k] }
    @highest[k] = if is_chosen { max(@highest[k], rank) } else { @highest[k] }
  }

  @counts.grow_to(kinds, 0)
  edit counts = @counts[..kinds]
  for k in 0..lanes {
    invariant every kind in 0..kinds {
      counts[kind] == (old self).count(kind) + added_to(kind, grades, coarse, chosen, k)
    }

    invariant counts.sum(count => regions_in(count))
      == (old self).regions() + rows.count_lanes(chosen, k)

    counts[Int(grades[k] % kinds)] += additions[k]
  }
}

// Returns all that's been counted, and starts again.
pub fn Census.take_groups(edit self) -> List<Group> {
  claim result.sum(group => group.regions) == (old self).regions()
  claim every kind, count in old @counts {
    count == 0 or any group in result { is_group_of(group, u16(kind), count) }
  }

  claim @regions() == 0 and every count in @counts { count == 0 }

  var groups = List<Group>()
  (lowest, highest) = (@lowest.min() else ranks, @highest.max() else 0)
  for rank in Int(lowest)..Int(highest) + 1 {
    invariant groups.sum(group => group.regions) + @counts.sum(count => regions_in(count))
      == (old self).regions()
    invariant every kind, count in old @counts {
      if kind % ranks < rank {
        @counts[kind] == 0
          and (count == 0 or any group in groups { is_group_of(group, u16(kind), count) })
      } else {
        @counts[kind] == count
      }
    }

    take_group(edit @counts, u16(rank), edit groups)
    take_group(edit @counts, u16(rank + ranks), edit groups)
  }

  @lowest.fill(ranks)
  @highest.fill(0)
  groups
}

inline fn take_group(edit counts: List<u64>, grade: Grade, edit groups: List<Group>) {
  count = replace(edit counts[grade], 0)
  if count != 0 { groups.push(group_of(grade, count)) }
}

spec fn is_group_of(group: Group, grade: Grade, count: u64) -> Bool {
  group.regions == regions_in(count)
    and group.is_settled == packing.is_settled(grade)
    and identical(group.error, packing.sum_of_errors(grade, regions_in(count), last_bits_in(count)))
}

fn group_of(grade: Grade, count: u64) -> Group {
  claim is_group_of(result, grade, count)

  regions = regions_in(count)
  Group {
    band: band(packing.error_of(grade, 0)),
    is_settled: packing.is_settled(grade),
    regions,
    error: packing.sum_of_errors(grade, regions, last_bits_in(count)),
  }
}
