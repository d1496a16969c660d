// Small helpers for doubles, which are cheap enough for any inner loop.

// These take one instruction, where max and min take several to pass on a NaN.
pub inline fn larger(a: F64, b: F64) -> F64 {
  if a > b { a } else { b }
}

pub inline fn smaller(a: F64, b: F64) -> F64 {
  if a < b { a } else { b }
}

pub inline fn square(x: F64) -> F64 { x * x }
