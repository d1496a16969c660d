// A sum of regions' values, or the change that halving some of them made to it. It's exact, since
// terms can cancel, and a first estimate can be far larger than the total that's left in the end.
//
// Only a relative tolerance needs it. Other runs don't spend the time, and theirs stays at 0.
import math { ExactSum }

pub type ValueSum { sum: ExactSum? }

pub fn ValueSum.new(is_kept: Bool) -> ValueSum {
  ValueSum { sum: if is_kept { ExactSum.new() } else { none } }
}

pub fn ValueSum.is_kept(self) -> Bool { @sum is not none }

pub inline fn ValueSum.add_all(edit self, values: [F64]) {
  if edit @sum is some(sum) { sum.add_all(values) }
}

pub fn ValueSum.merge(edit self, other: ValueSum) {
  require @is_kept() == other.is_kept()

  if edit @sum is some(sum) and other.sum is some(part) { sum.merge(part) }
}

// Returns all that's been added, and starts again.
pub fn ValueSum.take_all(edit self) -> ValueSum { replace(edit self, ValueSum(@is_kept())) }

pub fn ValueSum.value(self) -> F64 { @sum?.value() else 0.0 }
