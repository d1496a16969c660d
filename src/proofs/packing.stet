// Why the codes in a region's words don't disturb each other, and mean what its spans do.
part of packing

// Whether a number has no bits but those that the words keep of a code.
spec fn Layout.has_room_for(self, bits: u64) -> Bool {
  bits < 1 << code_bits and (bits >> @unused_bits()) <<% @unused_bits() == bits
}

proof fn code_of_fits(layout: Layout, span: Span) {
  require span.is_inside(), span.depth <= layout.max_depth
  claim layout.has_room_for(code_of(span))
}

proof fn one_span_for_a_code(a: Span, b: Span) {
  require a.is_inside(), a.depth < code_bits, b.is_inside(), b.depth < code_bits
  claim if code_of(a) == code_of(b) { a == b }

  prove span_of(code_of(a)) == a
  prove span_of(code_of(b)) == b
}

// The words that are made for one axis have nothing for any other.
proof fn words_of_one_axis(layout: Layout, bits: u64, axis: Size, other: Size) {
  require layout.has_room_for(bits), axis < layout.dimensions, other < layout.dimensions
  claim layout.code(layout.coarse_word(bits, u64(axis)), layout.fine_word(bits, u64(axis)), other)
    == if other == axis { bits } else { 0 }
}

proof fn codes_combine(layout: Layout, a: (u64, u64), b: (u64, u64), axis: Size) {
  require axis < layout.dimensions
  claim layout.code(a.0 | b.0, a.1 | b.1, axis)
      == layout.code(a.0, a.1, axis) | layout.code(b.0, b.1, axis) by {
    cases layout.dimensions
  }

  claim layout.code(a.0 ^ b.0, a.1 ^ b.1, axis)
    == layout.code(a.0, a.1, axis) ^ layout.code(b.0, b.1, axis)
}

pub proof fn labels_are_ignored(layout: Layout, coarse: u64, labeled: u64, fine: u64) {
  require codes_in(labeled) == codes_in(coarse)
  claim every i in 0..Int(layout.dimensions) {
    layout.code(labeled, fine, i) == layout.code(coarse, fine, i)
  } by {
    cases layout.dimensions
  }
}

proof fn same_span(span: Span, x: Fraction) {
  require span.is_inside(), span.depth < code_bits
  claim code_holds(code_of(span), x) == span.holds(x)

  (code, width) = (code_of(span), 1 << (code_bits - span.depth))
  prove code - half_width_of(code) == span.numerator * width
  scaled = x.numerator * (1 << span.depth)
  prove x.numerator * (1 << code_bits) == scaled * width
}

proof fn same_points(layout: Layout, coarse: u64, fine: u64, place: Cell) {
  require place.spans.size == layout.dimensions
  require every axis, span in place.spans {
    span.depth < code_bits and layout.code(coarse, fine, axis) == code_of(span)
  }

  claim every point: [Fraction] { layout.holds(coarse, fine, point) == place.holds(point) }

  prove every span in place.spans {
    every x: Fraction { code_holds(code_of(span), x) == span.holds(x) }
  } by {
    same_span(span, x)
  }
}

proof fn steps_cover_once(code: u64, lower: u64, upper: u64, x: Fraction) {
  require code < 1 << code_bits, half_width_of(code) >> 1 > 0
  require lower == code -% (half_width_of(code) >> 1), upper == code +% (half_width_of(code) >> 1)
  claim Int(code_holds(lower, x)) + Int(code_holds(upper, x)) == Int(code_holds(code, x))

  step = half_width_of(code) >> 1
  prove half_width_of(lower) == step
    and half_width_of(upper) == step
    and half_width_of(code) == 2 * step by bits
}

proof fn step_fits(layout: Layout, code: u64, is_upper: Bool) {
  require code < 1 << code_bits, half_width_of(code) >> 1 >= layout.min_half_width()
  claim layout.has_room_for(flips_for_half(half_width_of(code) >> 1, is_upper))
}

proof fn flips_are_steps(code: u64) {
  require code < 1 << code_bits
  claim code ^ flips_for_half(half_width_of(code) >> 1, false) == code -% (half_width_of(code) >> 1)
  claim code ^ flips_for_half(half_width_of(code) >> 1, true) == code +% (half_width_of(code) >> 1)
}

proof fn half_moves_one_code(layout: Layout, parent: Packed, is_upper: Bool, axis: Size) {
  spec coarse = parent.coarse
  spec fine = parent.fine

  require layout.step(coarse, fine) >= layout.min_half_width(), axis < layout.dimensions

  spec step = layout.step(coarse, fine)
  spec half = layout.half(coarse, fine, step, is_upper)
  claim layout.code(half.0, half.1, axis) == layout.code_of_half(parent, is_upper, axis)

  (own, flipped) = (axis_in(coarse), flips_for_half(step, is_upper))
  code = layout.code(coarse, fine, Int(own))
  step_fits(layout, code, is_upper)
  flips_are_steps(code)
  words_of_one_axis(layout, flipped, Int(own), axis)
  codes_combine(
    layout,
    (coarse, fine),
    (layout.coarse_word(flipped, own), layout.fine_word(flipped, own)),
    axis,
  )
}

pub proof fn half_gives_halves(layout: Layout, parent: Packed, lower: Packed, upper: Packed) {
  spec step = layout.step(parent.coarse, parent.fine)

  require step >= layout.min_half_width()
  require (lower.coarse, lower.fine) == layout.half(parent.coarse, parent.fine, step, false)
  require (upper.coarse, upper.fine) == layout.half(parent.coarse, parent.fine, step, true)

  claim layout.are_halves(parent, lower, upper)

  prove every axis in 0..Int(layout.dimensions) {
    layout.code(lower.coarse, lower.fine, axis) == layout.code_of_half(parent, false, axis)
      and layout.code(upper.coarse, upper.fine, axis) == layout.code_of_half(parent, true, axis)
  } by {
    half_moves_one_code(layout, parent, false, axis)
    half_moves_one_code(layout, parent, true, axis)
  }
}

pub proof fn halves_are_a_step_wide(code: u64) {
  spec step = half_width_of(code) >> 1
  claim half_width_of(code -% step) == half_width_of(code) -% step
  claim half_width_of(code +% step) == half_width_of(code) -% step
}

pub proof fn one_more_lane(
  layout: Layout,
  regions: PackedRow,
  fewer: u32,
  more: u32,
  k: Lane,
  end: Int,
) {
  require 0 <= end <= lanes, not has_lane(fewer, k)
  require every j in 0..lanes { has_lane(more, j) == (has_lane(fewer, j) or j == k) }
  claim every spot: Spot {
    layout.coverage_of_lanes(regions, more, end, spot)
      == layout.coverage_of_lanes(regions, fewer, end, spot)
        + if k < end { layout.coverage(regions.get(k), spot) } else { 0 }
  }

  if end > 0 { one_more_lane(layout, regions, fewer, more, k, end - 1) }
}

pub proof fn no_lanes(layout: Layout, regions: PackedRow, end: Int) {
  claim every spot: Spot { layout.coverage_of_lanes(regions, 0, end, spot) == 0 }

  if end > 0 { no_lanes(layout, regions, end - 1) }
}
