// How a region is packed into words: one for its value, a coarse word and a fine word.
//
// A span's code is its middle, as a whole number over 2^52. So the code's lowest set bit is the
// span's half-width, over the same. The coarse word has the leading bits of each axis's code, and
// then the axis to halve and the last bits of the error. The fine word has the codes' next bits.
// For most regions it's 0, and isn't stored.
import ./cell { Cell, Fraction, Span }
import ./region { Region, Spot }
import ./rounding { resolvable_depth }
import ./rows { Lane, has_lane, lanes }
import ./term { Term }

part proofs/packing

pub data Packed { value: u64, coarse: u64, fine: u64 }

pub type Words = [u64; lanes]

pub data PackedRow {
  value: Words = [0; lanes],
  coarse: Words = [0; lanes],
  fine: Words = [0; lanes],
}

pub inline fn PackedRow.get(self, k: Lane) -> Packed {
  Packed { value: @value[k], coarse: @coarse[k], fine: @fine[k] }
}

pub inline fn PackedRow.set(edit self, k: Lane, region: Packed) {
  @value[k] = region.value
  @coarse[k] = region.coarse
  @fine[k] = region.fine
}

pub const code_bits = 52
const axis_shift = 40
const error_shift = 44

// An error is rounded up to 22 bits after the point. Then any 2^29 errors with the same exponent
// add up exactly in a double. The last 20 bits are packed, and the rest are in the region's grade.
const dropped_bits = 30
const grade_shift = 50

// Rounding would change a smaller error by more than that, so it isn't packed.
pub const min_error = F64.smallest_normal()

pub inline fn round_up(error: F64) -> F64 {
  dropped = (u64(1) << dropped_bits) - 1
  F64.from_bits((error.bits() +% dropped) & ~dropped)
}

// The same region with an error that can be packed, unless it's too small.
pub fn rounded(take region: Region) -> Region {
  if region.error >= min_error { region.raise_error_to(round_up(region.error)) }
  region
}

// What a pile's regions have in common. Its rank is their errors' leading bits, so there are four
// ranks to each doubling. Above the rank are two flags: whether they've settled, and have fine
// words.
pub type Grade = u16

pub const ranks = 1 << 13
const settled_flag = ranks
const fine_flag = 2 * ranks

pub inline fn rank_of(grade: Grade) -> Int { Int(grade) % ranks }

pub inline fn is_settled(grade: Grade) -> Bool { (grade & settled_flag) != 0 }

pub inline fn is_fine(grade: Grade) -> Bool { (grade & fine_flag) != 0 }

// Whether a word is a grade, whose flag says if there's a fine word.
pub spec fn is_grade_for(grade: u64, fine: u64) -> Bool {
  grade < 2 * fine_flag and is_fine(u16(grade)) == (fine != 0)
}

// Takes an error that has been rounded up. The grade is returned in a word, as a row needs it.
pub inline fn grade_of(error: F64, has_settled: Bool, fine: u64) -> u64 {
  claim is_grade_for(result, fine)

  flags: u64 =
    (if has_settled { settled_flag } else { 0 }) | (if fine != 0 { fine_flag } else { 0 })
  (error.bits() >> grade_shift) | flags
}

// Puts an axis and a rounded error in a coarse word, in place of any that it had.
pub inline fn label(coarse: u64, axis: u64, error: F64) -> u64 {
  claim codes_in(result) == codes_in(coarse)

  codes_in(coarse) | (axis <<% axis_shift) | ((error.bits() >> dropped_bits) <<% error_shift)
}

pub inline fn codes_in(coarse: u64) -> u64 { coarse & ((u64(1) << axis_shift) - 1) }

pub inline fn axis_in(coarse: u64) -> u64 { (coarse >> axis_shift) & 15 }

pub inline fn last_error_bits(coarse: u64) -> u64 { coarse >> error_shift }

pub fn error_of(grade: Grade, coarse: u64) -> F64 {
  sum_of_errors(grade, 1, last_error_bits(coarse))
}

// The exact sum of errors of one grade, given the sum of their last bits.
pub fn sum_of_errors(grade: Grade, count: Size, last_bits: u64) -> F64 {
  least = u64(rank_of(grade)) << grade_shift
  unit = F64.from_bits(least | (u64(1) << dropped_bits)) - F64.from_bits(least)
  F64(count) * F64.from_bits(least) + F64(last_bits) * unit
}

// The exact sum of the errors in the lanes that have a bit in `chosen`, which are all of one grade.
pub inline fn PackedRow.error(self, grade: Grade, chosen: u32) -> F64 {
  var last_bits: u64 = 0
  for k in 0..lanes {
    last_bits = last_bits +% if has_lane(chosen, k) { last_error_bits(@coarse[k]) } else { 0 }
  }

  sum_of_errors(grade, Int(chosen.count_ones()), last_bits)
}

// How one term's cells are packed. Each code has the same number of bits in a word.
pub data Layout {
  term: Size,
  dimensions: Dimensions,
  coarse_bits: Bits,
  fine_bits: Bits,
  max_depth: u8,  // Doubles can halve any span down to this depth, and its code fits.
}
  where coarse_bits == axis_shift / dimensions
    and fine_bits == 64 / dimensions
    and max_depth < coarse_bits + fine_bits

type Dimensions = u8 where 2 <= it <= 16
type Bits = u8 where 1 <= it <= 32

// Returns none for a term that rows can't halve.
pub fn Layout.of(terms: [Term], term: Size) -> Layout? {
  domain = terms[term].domain
  dimensions = try Dimensions.of(u8(domain.size))
  (coarse_bits, fine_bits) = (axis_shift / dimensions, 64 / dimensions)
  var max_depth = Int(coarse_bits + fine_bits) - 1
  for bounds in domain { max_depth = min(max_depth, resolvable_depth(bounds)) }
  Layout { term, dimensions, coarse_bits, fine_bits, max_depth: try u8.of(max_depth) }
}

inline fn low_bits(count: Bits) -> u64 { (u64(1) << count) - 1 }

pub inline fn Layout.code(self, coarse: u64, fine: u64, axis: Size) -> u64 {
  leading = (coarse >> (axis * Int(@coarse_bits))) & low_bits(@coarse_bits)
  next = (fine >> (axis * Int(@fine_bits))) & low_bits(@fine_bits)
  ((leading <<% @fine_bits) | next) <<% @unused_bits()
}

// Whether x is in the span that has this code.
pub spec fn code_holds(code: u64, x: Fraction) -> Bool {
  (low, high) = (code - half_width_of(code), code + half_width_of(code))
  low * x.denominator <= x.numerator * (1 << code_bits) < high * x.denominator
}

// Whether the point is in the cell that these words have.
pub spec fn Layout.holds(self, coarse: u64, fine: u64, point: [Fraction]) -> Bool {
  point.size == @dimensions
    and every axis in 0..point.size { code_holds(@code(coarse, fine, axis), point[axis]) }
}

pub spec fn Layout.coverage(self, packed: Packed, spot: Spot) -> Int {
  opaque

  Int(@term == spot.term and @holds(packed.coarse, packed.fine, spot.point))
}

// The coverage of the chosen lanes, of those before `end`.
pub spec fn Layout.coverage_of_lanes(
  self,
  regions: PackedRow,
  chosen: u32,
  end: Int,
  spot: Spot,
) -> Int {
  if not 0 < end <= lanes { return 0 }
  last = if has_lane(chosen, end - 1) { @coverage(regions.get(end - 1), spot) } else { 0 }
  @coverage_of_lanes(regions, chosen, end - 1, spot) + last
}

inline fn Layout.unused_bits(self) -> Int { code_bits - Int(@coarse_bits) - Int(@fine_bits) }

// The coarse word that has just this code, for just this axis.
pub inline fn Layout.coarse_word(self, code: u64, axis: u64) -> u64 {
  leading = code >> (code_bits - Int(@coarse_bits))
  leading <<% Int((axis *% u64(@coarse_bits)) & 63)
}

// The same for the fine word.
pub inline fn Layout.fine_word(self, code: u64, axis: u64) -> u64 {
  next = (code >> @unused_bits()) & low_bits(@fine_bits)
  next <<% Int((axis *% u64(@fine_bits)) & 63)
}

pub inline fn half_width_of(code: u64) -> u64 { code & (0 -% code) }

// The bits that turn a span's code into its lower or upper half's. `step` is the bit below the
// code's lowest. Each half sets it, and the lower one also clears the bit above.
pub inline fn flips_for_half(step: u64, is_upper: Bool) -> u64 {
  if is_upper { step } else { step | (step <<% 1) }
}

// A span's lower half starts where it did and ends at its middle, and the upper half has the rest.
claim every code: u64 {
  step = half_width_of(code) >> 1
  (lower, upper) = (code ^ flips_for_half(step, false), code ^ flips_for_half(step, true))
  if step > 0 and code < 1 << code_bits {
    lower - half_width_of(lower) == code - half_width_of(code)
      and lower + half_width_of(lower) == code
      and upper - half_width_of(upper) == code
      and upper + half_width_of(upper) == code + half_width_of(code)
  }
}

// The step that halves a region along its own axis.
pub spec fn Layout.step(self, coarse: u64, fine: u64) -> u64 {
  axis = Int(axis_in(coarse))
  if axis < @dimensions { half_width_of(@code(coarse, fine, axis)) >> 1 } else { 0 }
}

// The coarse and fine words of a region's lower or upper half, given its step.
pub inline fn Layout.half(self, coarse: u64, fine: u64, step: u64, is_upper: Bool) -> (u64, u64) {
  (flipped, axis) = (flips_for_half(step, is_upper), axis_in(coarse))
  (coarse ^ @coarse_word(flipped, axis), fine ^ @fine_word(flipped, axis))
}

// A half has its parent's codes, but for a step down or up on the parent's own axis.
pub spec fn Layout.code_of_half(self, parent: Packed, is_upper: Bool, axis: Size) -> u64 {
  code = @code(parent.coarse, parent.fine, axis)
  step = if u64(axis) == axis_in(parent.coarse) { half_width_of(code) >> 1 } else { 0 }
  if is_upper { code +% step } else { code -% step }
}

pub spec fn Layout.are_halves(self, parent: Packed, lower: Packed, upper: Packed) -> Bool {
  @step(parent.coarse, parent.fine) > 0 and every axis in 0..Int(@dimensions) {
    @code(lower.coarse, lower.fine, axis) == @code_of_half(parent, false, axis)
      and @code(upper.coarse, upper.fine, axis) == @code_of_half(parent, true, axis)
  }
}

// Such halves hold just the points that their parent did, and no point is in both.
pub proof fn halves_cover_once(
  layout: Layout,
  parent: Packed,
  lower: Packed,
  upper: Packed,
  spot: Spot,
) {
  require layout.are_halves(parent, lower, upper)
  claim layout.coverage(lower, spot) + layout.coverage(upper, spot) == layout.coverage(parent, spot)

  axis = Int(axis_in(parent.coarse))
  if spot.point.size == layout.dimensions {
    steps_cover_once(
      layout.code(parent.coarse, parent.fine, axis),
      layout.code(lower.coarse, lower.fine, axis),
      layout.code(upper.coarse, upper.fine, axis),
      spot.point[axis],
    )
  }
}

// The least half-width that a packed span may have.
pub inline fn Layout.min_half_width(self) -> u64 { u64(1) << (code_bits - 1 - Int(@max_depth)) }

// A code or a half-width, over 2^52. It's exact, and quicker than converting the number.
pub inline fn fraction(numerator: u64) -> F64 { F64.from_bits(F64(1.0).bits() | numerator) - 1.0 }

inline fn code_of(span: Span) -> u64 { u64(2 * span.numerator + 1) << (code_bits - 1 - span.depth) }

inline fn span_of(code: u64) -> Span {
  require 0 < code < 1 << code_bits
  claim result.depth < code_bits and result.is_inside() and code_of(result) == code

  zeros = Int(code.trailing_zeros())
  Span { numerator: Int(code >> (zeros + 1)), depth: code_bits - 1 - zeros }
}

// Whether the words and the grade have the region's cell, value and axis.
pub spec fn Layout.stands_for(self, packed: Packed, grade: Grade, region: Region) -> Bool {
  region.term == @term
    and identical(F64.from_bits(packed.value), region.value)
    and is_settled(grade) == region.is_settled()
    and (region.is_settled() or u64(region.axis else 0) == axis_in(packed.coarse))
    and region.cell.spans.size == @dimensions
    and every axis, span in region.cell.spans {
      span.depth < code_bits and @code(packed.coarse, packed.fine, axis) == code_of(span)
    }
}

// Returns none if the region has a span that's too narrow, or an error that's tiny or not rounded.
pub fn Layout.pack(self, region: Region) -> (Packed, Grade)? {
  require region.term == @term, region.cell.spans.size == @dimensions
  require (region.axis else 0) < @dimensions

  claim (result is not none)
    == (has_packable_error(region) and every span in region.cell.spans { span.depth <= @max_depth })

  claim if result is some((packed, grade)) {
    @stands_for(packed, grade, region) and is_grade_for(grade, packed.fine)
  }

  // The words hold just the points that the region did.
  claim if result is some((packed, _)) {
    every point: [Fraction] {
      @holds(packed.coarse, packed.fine, point) == region.cell.holds(point)
    }
  }

  if not has_packable_error(region) { return none }
  var coarse: u64 = 0, fine: u64 = 0
  for axis, span in region.cell.spans {
    invariant every i in 0..axis { region.cell.spans[i].depth <= @max_depth }
    invariant every i in 0..axis { @code(coarse, fine, i) == code_of(region.cell.spans[i]) }
    invariant every i in axis..Int(@dimensions) { @code(coarse, fine, i) == 0 }

    if span.depth > @max_depth { return none }
    code = code_of(span)
    proof code_of_fits(self, span)
    prove every i in 0..Int(@dimensions) {
      @code(coarse | @coarse_word(code, u64(axis)), fine | @fine_word(code, u64(axis)), i)
        == @code(coarse, fine, i) | (if i == axis { code } else { 0 })
    } by {
      words_of_one_axis(self, code, axis, i)
      codes_combine(
        self,
        (coarse, fine),
        (@coarse_word(code, u64(axis)), @fine_word(code, u64(axis))),
        i,
      )
    }

    coarse |= @coarse_word(code, u64(axis))
    fine |= @fine_word(code, u64(axis))
  }

  spec unlabeled = coarse
  coarse = label(coarse, u64(region.axis else 0), region.error)
  proof labels_are_ignored(self, unlabeled, coarse, fine)
  grade = u16(grade_of(region.error, region.is_settled(), fine))
  proof same_points(self, coarse, fine, region.cell)
  (Packed { value: region.value.bits(), coarse, fine }, grade)
}

fn has_packable_error(region: Region) -> Bool {
  region.error >= min_error and region.error == round_up(region.error)
}

pub fn Layout.unpack(self, packed: Packed, grade: Grade) -> Region {
  claim @stands_for(packed, grade, result)
  claim every point: [Fraction] {
    result.cell.holds(point) == @holds(packed.coarse, packed.fine, point)
  }

  spans = List.filled_by(@dimensions, axis => span_of(@code(packed.coarse, packed.fine, axis)))
  place = Cell.of(spans)
  proof same_points(self, packed.coarse, packed.fine, place)
  axis = if is_settled(grade) { none } else { u8(axis_in(packed.coarse)) }
  Region(@term, place, F64.from_bits(packed.value), error_of(grade, packed.coarse), axis)
}

// So unpacking gives back the region that was packed, but for its error, which floats rebuild.
pub proof fn one_region_for_a_packing(
  layout: Layout,
  packed: Packed,
  grade: Grade,
  a: Region,
  b: Region,
) {
  require layout.stands_for(packed, grade, a), layout.stands_for(packed, grade, b)
  claim a.term == b.term and a.cell == b.cell and a.axis == b.axis and identical(a.value, b.value)

  prove every axis in 0..Int(layout.dimensions) { a.cell.spans[axis] == b.cell.spans[axis] } by {
    one_span_for_a_code(a.cell.spans[axis], b.cell.spans[axis])
  }
}
