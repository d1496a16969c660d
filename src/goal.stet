// What the user asks of a run: how small its error has to be, and how much it may spend.

pub type Proportion = F64 where 0.0 < it < 1.0, "must be above 0 and below 1"

pub data Goal {
  tolerance: F64 = 0.0,          // This much error is allowed whatever the total is.
  relative: Proportion? = none,  // So is this part of the total's size.
  budget: Int? = none,
}

pub fn Goal.is_relative(self) -> Bool { @relative is not none }

// The most error that this total may have.
pub fn Goal.tolerance_for(self, total: F64) -> F64 {
  // Meeting either tolerance is enough.
  claim if not (@tolerance.is_nan() or total.is_nan()) {
    @tolerance <= result and if @relative is some(part) { part * total.abs() <= result }
  }

  // A relative tolerance never passes a total that's smaller than its own error.
  claim every error: F64 {
    if error <= result and @tolerance < error { @is_relative() and error <= total.abs() }
  }

  fraction = @relative else return @tolerance
  max(@tolerance, fraction * total.abs())
}

// The budget doesn't cover one estimate of each term.
pub data BudgetTooSmall { needed: Int }

pub fn Goal.check_budget(self, needed: Int) {
  if @budget is some(budget) and needed > budget { fail BudgetTooSmall { needed } }
}
