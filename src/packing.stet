// How a region is packed into words: one for its value, a coarse word and a fine word.
//
// A span's code is its middle, as a whole number over 2^52. So the code's lowest set bit is the
// span's half-width, over the same. The coarse word has the leading bits of each axis's code, and
// then the axis to halve and the last bits of the error. The fine word has the codes' next bits.
// For most regions it's 0, and isn't stored.
import ./cell { Cell, Span }
import ./region { Region, resolvable_depth }
import ./rows { Lane, has_lane, lanes }
import ./term { Term }

pub data Packed { value: u64, coarse: u64, fine: u64 }

pub type Words = [u64; lanes]

pub data PackedRow {
  value: Words = [0; lanes],
  coarse: Words = [0; lanes],
  fine: Words = [0; lanes],
}

pub inline fn PackedRow.get(self, k: Lane) -> Packed {
  Packed { value: @value[k], coarse: @coarse[k], fine: @fine[k] }
}

pub inline fn PackedRow.set(edit self, k: Lane, region: Packed) {
  @value[k] = region.value
  @coarse[k] = region.coarse
  @fine[k] = region.fine
}

const code_bits = 52
const axis_shift = 40
const error_shift = 44

// An error is rounded up to 22 bits after the point. Then any 2^29 errors with the same exponent
// add up exactly in a double. The last 20 bits are packed, and the rest are in the region's grade.
const dropped_bits = 30
const grade_shift = 50

// Rounding would change a smaller error by more than that, so it isn't packed.
pub const min_error = F64.smallest_normal()

pub inline fn round_up(error: F64) -> F64 {
  dropped = (u64(1) << dropped_bits) - 1
  F64.from_bits((error.bits() +% dropped) & ~dropped)
}

// The same region with an error that can be packed, unless it's too small.
pub fn rounded(take region: Region) -> Region {
  if region.error >= min_error { region.raise_error_to(round_up(region.error)) }
  region
}

// What a pile's regions have in common. Its rank is their errors' leading bits, so there are four
// ranks to each doubling. Above the rank are two flags: whether they've settled, and have fine
// words.
pub type Grade = u16

pub const ranks = 1 << 13
const settled_flag = ranks
const fine_flag = 2 * ranks

pub inline fn rank_of(grade: Grade) -> Int { Int(grade) % ranks }

pub inline fn is_settled(grade: Grade) -> Bool { (grade & settled_flag) != 0 }

pub inline fn is_fine(grade: Grade) -> Bool { (grade & fine_flag) != 0 }

// Takes an error that has been rounded up. The grade is returned in a word, as a row needs it.
pub inline fn grade_of(error: F64, has_settled: Bool, fine: u64) -> u64 {
  flags: u64 =
    (if has_settled { settled_flag } else { 0 }) | (if fine != 0 { fine_flag } else { 0 })
  (error.bits() >> grade_shift) | flags
}

// Puts an axis and a rounded error in a coarse word, in place of any that it had.
pub inline fn label(coarse: u64, axis: u64, error: F64) -> u64 {
  codes = coarse & ((u64(1) << axis_shift) - 1)
  codes | (axis <<% axis_shift) | ((error.bits() >> dropped_bits) <<% error_shift)
}

pub inline fn axis_in(coarse: u64) -> u64 { (coarse >> axis_shift) & 15 }

pub inline fn last_error_bits(coarse: u64) -> u64 { coarse >> error_shift }

pub fn error_of(grade: Grade, coarse: u64) -> F64 {
  sum_of_errors(grade, 1, last_error_bits(coarse))
}

// The exact sum of errors of one grade, given the sum of their last bits.
pub fn sum_of_errors(grade: Grade, count: Size, last_bits: u64) -> F64 {
  least = u64(rank_of(grade)) << grade_shift
  unit = F64.from_bits(least | (u64(1) << dropped_bits)) - F64.from_bits(least)
  F64(count) * F64.from_bits(least) + F64(last_bits) * unit
}

// The exact sum of the errors in the lanes that have a bit in `chosen`, which are all of one grade.
pub inline fn PackedRow.error(self, grade: Grade, chosen: u32) -> F64 {
  var last_bits: u64 = 0
  for k in 0..lanes {
    last_bits = last_bits +% if has_lane(chosen, k) { last_error_bits(@coarse[k]) } else { 0 }
  }

  sum_of_errors(grade, Int(chosen.count_ones()), last_bits)
}

// How one term's cells are packed. Each code has the same number of bits in a word.
pub data Layout {
  term: Size,
  dimensions: Dimensions,
  coarse_bits: Bits,
  fine_bits: Bits,
  max_depth: u8,  // Doubles can halve any span down to this depth, and its code fits.
}

type Dimensions = u8 where 2 <= it <= 16
type Bits = u8 where 1 <= it <= 32

// Returns none for a term that rows can't halve.
pub fn Layout.of(terms: [Term], term: Size) -> Layout? {
  domain = terms[term].domain
  dimensions = try Dimensions.of(u8(domain.size))
  (coarse_bits, fine_bits) = (axis_shift / dimensions, 64 / dimensions)
  var max_depth = Int(coarse_bits + fine_bits) - 1
  for bounds in domain { max_depth = min(max_depth, resolvable_depth(bounds)) }
  Layout { term, dimensions, coarse_bits, fine_bits, max_depth: try u8.of(max_depth) }
}

inline fn low_bits(count: Bits) -> u64 { (u64(1) << count) - 1 }

pub inline fn Layout.code(self, coarse: u64, fine: u64, axis: Size) -> u64 {
  leading = (coarse >> (axis * Int(@coarse_bits))) & low_bits(@coarse_bits)
  next = (fine >> (axis * Int(@fine_bits))) & low_bits(@fine_bits)
  ((leading <<% @fine_bits) | next) <<% @unused_bits()
}

inline fn Layout.unused_bits(self) -> Int { code_bits - Int(@coarse_bits) - Int(@fine_bits) }

// The coarse word that has just this code, for just this axis.
pub inline fn Layout.coarse_word(self, code: u64, axis: u64) -> u64 {
  leading = code >> (code_bits - Int(@coarse_bits))
  leading <<% Int((axis *% u64(@coarse_bits)) & 63)
}

// The same for the fine word.
pub inline fn Layout.fine_word(self, code: u64, axis: u64) -> u64 {
  next = (code >> @unused_bits()) & low_bits(@fine_bits)
  next <<% Int((axis *% u64(@fine_bits)) & 63)
}

pub inline fn half_width_of(code: u64) -> u64 { code & (0 -% code) }

// The bits that turn a span's code into its lower or upper half's. `step` is the bit below the
// code's lowest. Each half sets it, and the lower one also clears the bit above.
pub inline fn flips_for_half(step: u64, is_upper: Bool) -> u64 {
  if is_upper { step } else { step | (step <<% 1) }
}

// A span's lower half starts where it did and ends at its middle, and the upper half has the rest.
claim every code: u64 {
  step = half_width_of(code) >> 1
  (lower, upper) = (code ^ flips_for_half(step, false), code ^ flips_for_half(step, true))
  if step > 0 and code < 1 << code_bits {
    lower - half_width_of(lower) == code - half_width_of(code)
      and lower + half_width_of(lower) == code
      and upper - half_width_of(upper) == code
      and upper + half_width_of(upper) == code + half_width_of(code)
  }
}

// The least half-width that a packed span may have.
pub inline fn Layout.min_half_width(self) -> u64 { u64(1) << (code_bits - 1 - Int(@max_depth)) }

// A code or a half-width, over 2^52. It's exact, and quicker than converting the number.
pub inline fn fraction(numerator: u64) -> F64 { F64.from_bits(F64(1.0).bits() | numerator) - 1.0 }

// Returns none if the region has a span that's too narrow, or an error that's tiny or not rounded.
pub fn Layout.pack(self, region: Region) -> (Packed, Grade)? {
  require region.term == @term

  if region.error < min_error or region.error != round_up(region.error) { return none }
  var coarse: u64 = 0, fine: u64 = 0
  for axis, span in region.cell.spans {
    if span.depth > @max_depth { return none }
    code = u64(2 * span.numerator + 1) << (code_bits - 1 - span.depth)
    coarse |= @coarse_word(code, u64(axis))
    fine |= @fine_word(code, u64(axis))
  }

  coarse = label(coarse, u64(region.axis else 0), region.error)
  grade = u16(grade_of(region.error, region.is_settled(), fine))
  (Packed { value: region.value.bits(), coarse, fine }, grade)
}

pub fn Layout.unpack(self, packed: Packed, grade: Grade) -> Region {
  spans = List.filled_by(@dimensions, axis => {
    code = @code(packed.coarse, packed.fine, axis)
    zeros = Int(code.trailing_zeros())
    Span { numerator: Int(code >> (zeros + 1)), depth: code_bits - 1 - zeros }
  })

  axis = if is_settled(grade) { none } else { u8(axis_in(packed.coarse)) }
  Region(@term, Cell.of(spans), F64.from_bits(packed.value), error_of(grade, packed.coarse), axis)
}
