// Boxes in a term's own coordinates. A cell's fractions become doubles here.
import ./cell { Cell, Span }
import ./term { Bounds, Domain, max_dimensions }

// One side of a box.
pub data Side { middle: F64, half_width: F64 }

inline fn Side.of(span: Span, bounds: Bounds) -> Side {
  width = bounds.high - bounds.low
  Side { middle: bounds.low + width * span.middle(), half_width: width * span.half_width() }
}

pub fn widest_axis(box: [Side]) -> Size {
  box.find_max_by(side => side.half_width) else panic("a box has a side")
}

// Where one side of a box starts and ends.
pub data Edges { low: F64, high: F64 }

// Each edge comes from its own fraction, so neighbors share it exactly, and a peak in the domain is
// always within some cell's edges. A middle and a half-width would round to a gap between them.
pub fn Edges.of(span: Span, bounds: Bounds) -> Edges {
  (middle, half_width) = (span.middle(), span.half_width())
  Edges { low: edge_at(middle - half_width, bounds), high: edge_at(middle + half_width, bounds) }
}

fn edge_at(fraction: F64, bounds: Bounds) -> F64 {
  if fraction == 1.0 { return bounds.high }
  min(bounds.low + (bounds.high - bounds.low) * fraction, bounds.high)
}

pub fn Edges.distance_to(self, x: F64) -> F64 { (x - x.clamp(@low, @high)).abs() }

// The range of the sum of a box's coordinates.
pub inline fn Edges.sum(edges: [Edges]) -> Edges {
  var low = 0.0, high = 0.0
  for side in edges {
    low += side.low
    high += side.high
  }

  Edges { low, high }
}

// A cell, placed within its term's domain.
pub type Site {
  pub readonly cell: read Cell,
  pub readonly domain: [Bounds],
  sides: [Side; max_dimensions] = [Side { middle: 0.0, half_width: 0.0 }; max_dimensions],
  ends: [Edges; max_dimensions] = [Edges { low: 0.0, high: 0.0 }; max_dimensions],
}

pub inline fn Site.of(cell: Cell, domain: Domain) -> Site {
  var site = Site { cell, domain }
  for axis, bounds in domain {
    site.sides[axis] = Side.of(cell.spans[axis], bounds)
    site.ends[axis] = Edges.of(cell.spans[axis], bounds)
  }

  site
}

pub inline fn Site.box(self) -> [Side] { @sides[..@domain.size] }

pub inline fn Site.edges(self) -> [Edges] { @ends[..@domain.size] }
