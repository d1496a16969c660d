import random
import ./term { parse_terms }

fn layout_of(bounds: Str) -> Layout? { Layout.of(parse_terms("1 log() {bounds}"), 0) }

test "codes are as long as the words and the doubles allow" {
  expect layout_of("0..1") is none
  expect [2, 3, 4, 5, 6, 16].map(n => layout_of(" 0..1".repeat(n))?.max_depth else 0)
    == [41, 33, 25, 19, 15, 5]
  expect layout_of("0..1 1e9..1000000001")?.max_depth == 13
  expect layout_of("0..1 1e15..1000000000000001") is none
}

test "an error is rounded up, by less than one part in four million" (mantissa: u64, exponent: i8) {
  error = F64.from_bits(F64(1.0).bits() | (mantissa >> 12)).ldexp(Int(exponent))
  rounded = round_up(error)
  expect error <= rounded < error * (1.0 + 2.5e-7) and round_up(rounded) == rounded
}

test "any region is unpacked as it was, unless it's too narrow to pack" (seed: Int) {
  var rng = random.new(seed)
  dimensions = rng.between(2, term.max_dimensions)
  layout = layout_of(" 0..1".repeat(dimensions)) else panic("the unit cube has a layout")
  finest = if rng.chance(0.5) {
    Int(layout.max_depth)
  } else {
    rng.between(1, layout.max_depth + 1)
  }

  spans = List.filled_by(dimensions, _ => {
    depth = if rng.chance(0.3) { finest } else { rng.below(finest) }
    Span {
      numerator: if rng.chance(0.3) { (1 << depth) - 1 } else { rng.below(1 << depth) },
      depth,
    }
  })

  error = round_up((1.0 + rng.float()).ldexp(rng.between(-1022, 960)))
  axis = if rng.chance(0.2) { none } else { u8(rng.below(dimensions)) }
  region = Region(0, Cell.of(spans), rng.normal(), error, axis)
  expect (layout.pack(region) is none) == spans.any(span => span.depth > layout.max_depth)

  (packed, grade) = layout.pack(region) else return
  expect layout.unpack(packed, grade) == region
  expect is_fine(grade) == spans.any(span => span.depth >= layout.coarse_bits)
  expect error <= error_of(grade, u64.max_value()) <= 1.25 * error
}

test "a region whose error would lose digits isn't packed" {
  layout = layout_of("0..1 0..1") else panic("the unit square has a layout")
  expect layout.pack(Region(0, Cell.whole(2), 1.0, 0.1, 0)) is none
  expect layout.pack(rounded(Region(0, Cell.whole(2), 1.0, 0.1, 0))) is not none

  tiny = Region(0, Cell.whole(2), 1.0, each(0.0, 1e-320, min_error / 2.0), 0)
  expect rounded(tiny) == tiny and layout.pack(tiny) is none
}

test "a code's fractions are exactly its span's middle and half-width" (bits: u64) {
  depth = each(0..code_bits)
  span = Span { numerator: Int(bits % (u64(1) << depth)), depth }
  code = code_of(span)
  expect fraction(code) == span.middle() and fraction(half_width_of(code)) == span.half_width()
}
