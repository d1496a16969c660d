// A pile holds regions of one term, with nearly the same error, in 24 bytes each. A Region takes
// over 100, and its cell is elsewhere in memory.
import ./cell { Cell, Span }
import ./region { Region, resolvable_depth }
import ./rule
import ./term { Term, max_dimensions }

// The words hold a code for each axis, and the second one ends with the axis to halve and the
// error.
pub data Packed { value: F64, first: u64, second: u64 }

const axis_shift = 40
const error_shift = 44

// An error is rounded up to 22 bits after the point. Then any 2^29 errors with the same exponent
// add up exactly in a double. The last 20 bits are packed, and the rest are the pile's grade.
const dropped_bits = 30
const grade_shift = 50

// Rounding would change a smaller error by more than that, so it isn't packed.
pub const min_error = F64.smallest_normal()

// Grades sort as errors do, and there are four to each doubling. Those of settled regions come
// after.
pub type Grade = Int where 0 <= it < 2 * first_settled_grade
pub const first_settled_grade = 1 << 13
pub const grades_per_doubling = 4

pub inline fn round_up(error: F64) -> F64 {
  dropped = (u64(1) << dropped_bits) - 1
  F64.from_bits((error.bits() +% dropped) & ~dropped)
}

// The same region with an error that can be packed, unless it's too small.
pub fn rounded(take region: Region) -> Region {
  if region.error >= min_error { region.raise_error_to(round_up(region.error)) }
  region
}

// Takes an error that has been rounded up.
pub inline fn grade_of(error: F64, is_settled: Bool) -> Grade {
  Int(error.abs().bits() >> grade_shift) % first_settled_grade
    + if is_settled { first_settled_grade } else { 0 }
}

// Puts an axis and a rounded error in a second word, in place of any that it had.
pub inline fn label(word: u64, axis: u64, error: F64) -> u64 {
  codes = word & ((u64(1) << axis_shift) - 1)
  codes | (axis <<% axis_shift) | ((error.bits() >> dropped_bits) <<% error_shift)
}

pub inline fn axis_in(word: u64) -> u64 { (word >> axis_shift) & 15 }

// How a term's cells are packed. A span's code is its middle, as a whole number over 2^bits. So the
// code's lowest set bit is the span's half-width, over the same.
pub data Layout { term: Size, dimensions: Dimensions, bits: Bits }

type Dimensions = Int where 2 <= it <= max_dimensions
type Bits = Int where 1 <= it <= axis_shift

// Returns none for a term that rows can't halve. Doubles can halve any span that has a code.
pub fn Layout.of(terms: [Term], term: Size) -> Layout? {
  domain = terms[term].domain
  dimensions = try Dimensions.of(domain.size)
  var bits = axis_shift
  for bounds in domain { bits = min(bits, resolvable_depth(bounds) + 1) }
  while bits > 0 and 64 / bits + axis_shift / bits < dimensions { bits -= 1 }
  Layout { term, dimensions, bits: try Bits.of(bits) }
}

// Where an axis's code is.
pub data Field { word: Int where 0 <= it < 2, shift: Int where 0 <= it < 64 }

pub inline fn Layout.field(self, axis: Size) -> Field {
  in_first = 64 / @bits
  if axis < in_first {
    Field { word: 0, shift: axis * @bits }
  } else {
    Field { word: 1, shift: (axis - in_first) * @bits }
  }
}

pub inline fn Layout.code(self, word: u64, field: Field) -> u64 {
  (word >> field.shift) & ((u64(1) << @bits) - 1)
}

pub inline fn half_width_of(code: u64) -> u64 { code & (0 -% code) }

// A whole number below 2^bits, over 2^bits. It's exact, and quicker than converting the number.
pub inline fn Layout.fraction(self, numerator: u64) -> F64 {
  F64.from_bits(F64(1.0).bits() | (numerator <<% (52 - @bits))) - 1.0
}

// Returns none if the region has a span too fine for a code, or an error that's tiny or not
// rounded.
pub fn Layout.pack(self, region: Region) -> Packed? {
  require region.term == @term

  if region.error < min_error or region.error != round_up(region.error) { return none }
  var words = [u64(0); 2]
  for axis, span in region.cell.spans {
    if span.depth >= @bits { return none }
    field = @field(axis)
    words[field.word] |= u64(2 * span.numerator + 1) << (@bits - 1 - span.depth + field.shift)
  }

  words[1] = label(words[1], u64(region.axis else 0), region.error)
  Packed { value: region.value, first: words[0], second: words[1] }
}

// A pile is the unit of a trade, and a term has a partly empty one for each grade. So they're
// small.
pub const pile_size = 128

pub data Pile { layout: Layout, grade: Grade, regions: List<Packed> = [] }

pub fn Pile.is_settled(self) -> Bool { @grade >= first_settled_grade }

// The error of a region in this pile, given its second word.
pub inline fn Pile.error(self, word: u64) -> F64 {
  leading = u64(@grade % first_settled_grade) << grade_shift
  F64.from_bits(leading | ((word >> error_shift) << dropped_bits))
}

// The largest error that a region in this pile may have.
pub fn Pile.urgency(self) -> F64 { @error(u64.max_value()) }

// The evaluations that halving one of its regions takes.
pub fn Pile.cost(self) -> Int { 2 * rule.sample_count(@layout.dimensions) }

pub fn Pile.unpack(self, packed: Packed) -> Region {
  spans = List.filled_by(@layout.dimensions, axis => {
    field = @layout.field(axis)
    code = @layout.code([packed.first, packed.second][field.word], field)
    zeros = Int(code.trailing_zeros())
    Span { numerator: Int(code >> (zeros + 1)), depth: @layout.bits - 1 - zeros }
  })

  axis = if @is_settled() { none } else { u8(axis_in(packed.second)) }
  Region(@layout.term, Cell.of(spans), packed.value, @error(packed.second), axis)
}

pub fn Pile.unpack_all(self) -> List<Region> { @regions.map(packed => @unpack(packed)) }
