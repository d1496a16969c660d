// A sum of errors. Errors shrink by many orders of magnitude. A rounded running sum would end up as
// nothing but the rounding of the first ones, so this one is exact.
//
// Proofs can't see inside an ExactSum, so they follow lists of what has gone into it.
import math { ExactSum }

pub type ErrorSum {
  sum: ExactSum = ExactSum.new(),
  added: ProofOnly<List<F64>> = proof_only([]),
  subtracted: ProofOnly<List<F64>> = proof_only([]),
}

// How many more times this error has been added than subtracted.
pub spec fn ErrorSum.times_counted(self, error: F64) -> Int {
  @added.count_of(error) - @subtracted.count_of(error)
}

pub fn ErrorSum.new() -> ErrorSum { ErrorSum {} }

pub fn ErrorSum.add(edit self, error: F64) {
  @sum.add(error)
  @added = proof_only(@added + [error])
}

pub fn ErrorSum.subtract(edit self, error: F64) {
  @sum.add(-error)
  @subtracted = proof_only(@subtracted + [error])
}

pub fn ErrorSum.merge(edit self, other: ErrorSum) {
  @sum.merge(other.sum)
  @added = proof_only(@added + other.added)
  @subtracted = proof_only(@subtracted + other.subtracted)
}

pub fn ErrorSum.value(self) -> F64 { @sum.value() }
