// A checksum of where a cell is. Its footprint is a product, with a factor for each axis: the
// difference between the hashes of that side's two ends. The hash of a middle cancels, so the
// halves' footprints add up to their parent's, and those of cells that cover a domain exactly once
// add up to the domain's. Any other cells come to that only if hashes happen to collide.
import ./cell { Cell }

// The arithmetic wraps, here and wherever footprints are added up.
pub fn of(place: Cell) -> u64 {
  var product: u64 = 1
  for axis, span in place.spans {
    product = product *% factor(axis, span.middle(), span.half_width())
  }

  product
}

// Takes a side within the unit cube, whose ends doubles hold exactly.
pub inline fn factor(axis: Size, middle: F64, half_width: F64) -> u64 {
  hash(axis, middle + half_width) -% hash(axis, middle - half_width)
}

inline fn hash(axis: Size, end: F64) -> u64 {
  fold((fold(end.bits()) +% u64(axis + 1)) *% 0x9e37_79b9_7f4a_7c15)
}

inline fn fold(bits: u64) -> u64 { bits ^ (bits >> 32) }
