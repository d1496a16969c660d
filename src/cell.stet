// Exact boundaries. A cell is a box inside the unit cube, whose sides run between whole-number
// fractions. Floats come in only when a cell is sampled, so rounding never opens a gap.

// A double holds 2 * numerator + 1, the middle of a span, exactly.
const numerator_limit = 1 << 52

// A double holds a cell's volume, 2^-halvings, exactly.
const max_halvings = 1000

// The fractions from numerator / 2^depth up to, but not including, (numerator + 1) / 2^depth.
pub data Span { numerator: Size, depth: Size }

pub type Cell { pub readonly spans: List<Span> }
  claim every span in @spans { span.is_inside() }

// Whether it ends at 1 or before.
pub spec fn Span.is_inside(self) -> Bool { @numerator < 1 << @depth }

pub spec data Fraction { numerator: Int, denominator: Int }

pub spec fn Span.holds(self, x: Fraction) -> Bool {
  scaled = x.numerator * (1 << @depth)
  @numerator * x.denominator <= scaled < (@numerator + 1) * x.denominator
}

pub spec fn Cell.holds(self, point: [Fraction]) -> Bool {
  point.size == @spans.size and every axis in 0..point.size { @spans[axis].holds(point[axis]) }
}

pub fn Span.middle(self) -> F64 { F64(2 * @numerator + 1) * @half_width() }

pub fn Span.half_width(self) -> F64 { F64(0.5).ldexp(-@depth) }

fn Span.halves(self) -> (Span, Span) {
  claim every x: Fraction { @holds(x) == (result.0.holds(x) or result.1.holds(x)) }
  claim every x: Fraction { not (result.0.holds(x) and result.1.holds(x)) }

  depth = @depth + 1
  (Span { numerator: 2 * @numerator, depth }, Span { numerator: 2 * @numerator + 1, depth })
}

pub fn Cell.whole(dimensions: Size) -> Cell {
  // It holds just the points whose coordinates are all from 0 up to 1.
  claim every point: [Fraction] {
    result.holds(point)
      == (point.size == dimensions and every x in point { 0 <= x.numerator < x.denominator })
  }

  Cell { spans: List.filled(dimensions, Span { numerator: 0, depth: 0 }) }
}

pub fn Cell.of(take spans: List<Span>) -> Cell {
  proved require every span in spans { span.is_inside() }

  Cell { spans }
}

pub fn Cell.halvings(self) -> Int { @spans.sum(span => span.depth) }

pub fn Cell.is_whole(self) -> Bool { @halvings() == 0 }

// The cell's exact share of the unit cube.
pub fn Cell.volume(self) -> F64 { F64(1.0).ldexp(-@halvings()) }

// Whether the halves' middles and volumes would still convert to doubles exactly.
pub fn Cell.can_halve(self, axis: Size) -> Bool {
  2 * @spans[axis].numerator < numerator_limit and @halvings() < max_halvings
}

pub fn Cell.halves(take self, axis: Size) -> (Cell, Cell) {
  require axis < @spans.size

  // The halves hold just the points that the cell did, and no point is in both.
  claim every point: [Fraction] {
    (old self).holds(point) == (result.0.holds(point) or result.1.holds(point))
  }

  claim every point: [Fraction] { not (result.0.holds(point) and result.1.holds(point)) }

  (low, high) = @spans[axis].halves()
  var lower = copy @spans, upper = take @spans
  lower[axis] = low
  upper[axis] = high
  (Cell { spans: lower }, Cell { spans: upper })
}
