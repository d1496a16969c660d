// A region is a cell of one term's domain, with what it adds to the weighted sum.
import ./cell { Cell }
import ./rule

// No list is long enough for a sum of numbers of this size to overflow.
pub const max_magnitude = 1e290

pub type Region {
  pub readonly term: Size,  // The term's position in the list of terms.
  pub readonly cell: Cell,
  pub readonly value: F64,  // The integral over the cell, times the term's weight.
  pub readonly error: F64,  // The estimated error of `value`, so it's weighted too.
  pub readonly axis: u8?,   // Where to halve it, or none if halving can't help.
}

// A point in one term's domain. Whatever holds regions has a `coverage`, which is how many of them
// the spot is in. So if every spot's coverage stays the same, nothing was lost or doubled.
pub spec data Spot { term: Int, point: List<cell.Fraction> }

pub spec fn Region.coverage(self, spot: Spot) -> Int {
  Int(@term == spot.term and @cell.holds(spot.point))
}

pub fn Region.new(term: Size, take cell: Cell, value: F64, error: F64, axis: u8?) -> Region {
  Region { term, cell, value, error, axis }
}

pub fn Region.into_cell(take self) -> Cell { take @cell }

// Whether the region is as accurate as doubles can make it.
pub fn Region.is_settled(self) -> Bool { @axis is none }

pub fn Region.raise_error_to(edit self, error: F64) {
  require error >= @error

  @error = error
}

// The evaluations that halving the region takes.
pub fn Region.cost(self) -> Int { 2 * rule.sample_count(@cell.spans.size) }
