// A row holds one number for each of many regions, so that vector instructions can work on them all
// at once. Each region has a lane, which is its position in every row.
import math { pi, tau }
import ./floats { larger }

pub const lanes = 16

pub type Lane = Int where 0 <= it < lanes
pub type Row = [F64; lanes]

pub const zeros: Row = [0.0; lanes]
pub const ones: Row = [1.0; lanes]

pub inline fn row(item: fn(Lane) -> F64) -> Row {
  var items = zeros
  for k in 0..lanes { items[k] = item(k) }
  items
}

// A set of lanes has a bit for each.
pub inline fn has_lane(set: u32, k: Lane) -> Bool { ((set >> k) & 1) == 1 }

// How many of the lanes before `end` are in the set.
pub spec fn count_lanes(set: u32, end: Int) -> Int {
  if 0 < end <= lanes { count_lanes(set, end - 1) + Int(has_lane(set, end - 1)) } else { 0 }
}

pub inline fn size_of(set: u32) -> Size {
  proved require set < 1 << lanes
  claim result == count_lanes(set, lanes)

  set.count_ones()
}

// If two sets share out the first lanes between them, so do their counts.
pub proof fn lanes_add_up(a: u32, b: u32, first: Int, end: Int) {
  require first >= 0, 0 <= end <= lanes
  require every k in 0..lanes { Int(has_lane(a, k)) + Int(has_lane(b, k)) == Int(k < first) }
  claim count_lanes(a, end) + count_lanes(b, end) == min(first, end)

  if end > 0 { lanes_add_up(a, b, first, end - 1) }
}

pub inline fn first_lanes(count: Size) -> u32 {
  claim result < 1 << lanes and every k in 0..lanes { has_lane(result, k) == (k < count) }

  u32((u64(1) << min(count, lanes)) - 1)
}

pub inline fn lanes_where(is_chosen: fn(Lane) -> Bool) -> u32 {
  claim every k in 0..lanes { has_lane(result, k) == is_chosen(k) }

  var set: u32 = 0
  for k in 0..lanes {
    set |= if is_chosen(k) { u32(1) << k } else { 0 }
  }

  set
}

// The largest item, in a row that has no NaN.
pub inline fn largest(items: Row) -> F64 {
  var best = [items[0]; 8]
  for start in 0..lanes by 8 {
    for k in 0..8 { best[k] = larger(best[k], items[start + k]) }
  }

  low = larger(larger(best[0], best[1]), larger(best[2], best[3]))
  larger(low, larger(larger(best[4], best[5]), larger(best[6], best[7])))
}

// The functions below are several times as fast as the prelude's, since they have no special cases.
// Outside its stated range, each returns nonsense.

// Adding this rounds a number to a whole one, which is left in the sum's lowest bits.
const rounder = 6_755_399_441_055_744.0

// Converts a whole number from 0 to 2^32.
pub inline fn to_whole(x: F64) -> u64 { (x + rounder).bits() & 0xffff_ffff }

// A double can't hold these constants closely enough, so each has a second one for the rest.
const ln_2 = (0.6931471805599453, 2.3190468138462996e-17)
const tau_rest = 2.4492935982947064e-16

pub const max_exponent = 700.0

// exp(x) within 2 ulps, for an x no larger in size than max_exponent.
pub inline fn exp(x: F64) -> F64 {
  biased = x.mul_add(1.0 / ln_2.0, rounder + 1023.0)
  doublings = biased - (rounder + 1023.0)
  rest = doublings.mul_add(-ln_2.1, doublings.mul_add(-ln_2.0, x))

  var sum = inverse_factorials[13]
  for power in reverse 0..13 { sum = sum.mul_add(rest, inverse_factorials[power]) }
  sum * F64.from_bits(biased.bits() <<% 52)
}

pub const max_angle = 1e12

// The angle from 0 to π that has the same cosine as x, which is no larger in size than max_angle.
pub inline fn fold_angle(x: F64) -> F64 {
  turns = x.mul_add(1.0 / tau, rounder) - rounder
  turns.mul_add(-tau_rest, turns.mul_add(-tau, x)).abs()
}

// cos(angle) within 4e-16, for an angle from 0 to π. This is the series for sin(π/2 - angle).
pub inline fn cos(angle: F64) -> F64 {
  x = pi / 2.0 - angle + tau_rest / 4.0
  step = -(x * x)
  var sum = inverse_factorials[21]
  for term in reverse 1..10 { sum = sum.mul_add(step, inverse_factorials[2 * term + 1]) }
  (sum * step).mul_add(x, x)
}

// ln(x) within 3 ulps, for a normal x above 0.
pub inline fn ln(x: F64) -> F64 {
  (doublings, rest) = split_ln(x)
  doublings.mul_add(ln_2.0, doublings.mul_add(ln_2.1, rest))
}

// x to a power, for a normal x above 0. It's NaN if the result may be near a double's limits, and
// otherwise within 3 + |exponent| ulps, which is about what the rounding of x itself does to it.
pub inline fn pow(x: F64, exponent: F64) -> F64 {
  (doublings, rest) = split_ln(x)
  biased = doublings.mul_add(exponent, rounder + 1023.0)
  whole = biased - (rounder + 1023.0)
  small = doublings.mul_add(exponent, -whole).mul_add(ln_2.0, exponent * rest)
  is_in_range = ln_2.0 * whole.abs() + small.abs() <= 650.0
  if is_in_range { exp(small) * F64.from_bits(biased.bits() <<% 52) } else { F64.nan() }
}

// Returns n and ln(m), where x is 2^n m, and m is between 1/√2 and √2.
inline fn split_ln(x: F64) -> (F64, F64) {
  biased = (x.bits() +% (F64(1.0).bits() - F64(0.5).sqrt().bits())) >> 52
  doublings = F64.from_bits(rounder.bits() | biased) - (rounder + 1023.0)
  m = F64.from_bits(x.bits() -% ((biased -% 1023) <<% 52))

  // This is the series for 2 atanh(y).
  y = (m - 1.0) / (m + 1.0)
  var sum = 2.0 / 21.0
  for term in reverse 0..10 { sum = sum.mul_add(y * y, 2.0 / F64(2 * term + 1)) }
  (doublings, sum * y)
}

const inverse_factorials = first_inverse_factorials()

fn first_inverse_factorials() -> [F64; 22] {
  var inverses = [1.0; 22], factorial = 1.0
  for n in 1..22 {
    factorial *= F64(n)
    inverses[n] = 1.0 / factorial
  }

  inverses
}
