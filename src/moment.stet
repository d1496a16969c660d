// A checksum of where a cell is. Its moment is its volume times a weighted sum of its middle's
// coordinates, so the halves' moments add up to their parent's, and those of cells that cover a
// domain exactly once add up to the domain's. Moving one cell along an axis always changes that
// sum.
//
// A moment is kept modulo a prime, so it's exact in one word however small the cell is.
import ./cell { Cell }

// Modulo this, halving a number rotates its bits.
const prime_bits = 61
const prime: u64 = (1 << prime_bits) - 1

pub fn of(place: Cell) -> u64 {
  var center: u64 = 0
  for axis, span in place.spans {
    weight = place.spans.size - axis
    center = add(center, halve(u64(weight * (2 * span.numerator + 1)), u32(span.depth + 1)))
  }

  halve(center, u32(place.halvings()))
}

// This and `halve` take numbers below the prime.
pub inline fn add(a: u64, b: u64) -> u64 {
  claim if a < prime and b < prime { result == (a + b) % prime }

  sum = a +% b
  if sum >= prime { sum - prime } else { sum }
}

pub inline fn halve(number: u64, times: u32) -> u64 {
  shift = Int(times % prime_bits)
  ((number >> shift) | (number <<% (prime_bits - shift))) & prime
}
