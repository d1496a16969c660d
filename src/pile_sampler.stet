// Halves the regions of a pile, a row of them at a time, as a Sampler would one by one.
import math
import ./floats { larger }
import ./geometry { Side }
import ./packing { Layout, Packed, PackedRow, Words, axis_in, fraction, half_width_of }
import ./pile { Pile }
import ./region { max_magnitude }
import ./rounding { resolution, underflow }
import ./row_rule { RowRule }
import ./rows { Lane, Row, has_lane, lanes, row, zeros }
import ./sampler { share_of_change }
import ./term { Bounds, Term }
import ./value_sum { ValueSum }

// The lower or the upper halves of a row of regions.
pub data Halves { regions: PackedRow = PackedRow {}, grades: Words = [0; lanes] }

// Whether each lane's grade says if its region has a fine word.
pub spec fn Halves.is_graded(self) -> Bool {
  every k in 0..lanes { packing.is_grade_for(@grades[k], @regions.fine[k]) }
}

data Measures {
  value: Row = zeros,
  error: Row = zeros,
  axis: Row = zeros,
  settles_up_to: Row = zeros,  // The most doubt with which it settles, or -1 if its rules disagree.
}

// Each thread has its own.
pub type PileSampler {
  pub readonly halves: [Halves; 2] = [Halves {}, Halves {}],
  pub readonly evaluations: Int = 0,  // For the regions that it has halved.
  parents: PackedRow = PackedRow {},
  measures: [Measures; 2] = [Measures {}, Measures {}],
  rule: RowRule = RowRule(),

  // Each of these has a row for each axis.
  half_widths: List<Row> = [],
  lower_middles: List<Row> = [],
  upper_middles: List<Row> = [],
}

pub fn PileSampler.new() -> PileSampler { PileSampler {} }

// The middle and the half-width of one side of a parent's lower or upper half, within its bounds.
spec fn side_of_half(
  bounds: Bounds,
  layout: Layout,
  parent: Packed,
  is_upper: Bool,
  axis: Size,
) -> Side {
  (width, code) = (bounds.high - bounds.low, layout.code_of_half(parent, is_upper, axis))
  Side {
    middle: width.mul_add(fraction(code), bounds.low),
    half_width: width * fraction(half_width_of(code)),
  }
}

// Whether lane k of each axis's row has the middle of that half.
spec fn has_middles(
  middles: [Row],
  k: Lane,
  term: Term,
  layout: Layout,
  parent: Packed,
  is_upper: Bool,
) -> Bool {
  every axis, bounds in term.domain {
    identical(middles[axis][k], side_of_half(bounds, layout, parent, is_upper, axis).middle)
  }
}

// The same for the half-widths, which both halves have.
spec fn has_half_widths(
  widths: [Row],
  k: Lane,
  term: Term,
  layout: Layout,
  parent: Packed,
) -> Bool {
  every axis, bounds in term.domain {
    identical(widths[axis][k], side_of_half(bounds, layout, parent, false, axis).half_width)
      and identical(widths[axis][k], side_of_half(bounds, layout, parent, true, axis).half_width)
  }
}

// Whether it has both halves' sides on this axis, in every lane.
spec fn PileSampler.has_sides(self, layout: Layout, axis: Size, bounds: Bounds) -> Bool {
  every k in 0..lanes {
    half_width = @half_widths[axis][k]
    lower = Side { middle: @lower_middles[axis][k], half_width }
    upper = Side { middle: @upper_middles[axis][k], half_width }
    identical(lower, side_of_half(bounds, layout, @parents.get(k), false, axis))
      and identical(upper, side_of_half(bounds, layout, @parents.get(k), true, axis))
  }
}

// Halves a row of the pile's regions from `start` on, into `halves`. Returns the lanes in which it
// did, and the sum of those regions' errors. Any other region is beyond what rows or piles can do,
// and needs the scalar sampler.
pub simd fn PileSampler.halve_row(edit self, term: Term, pile: Pile, start: Size) -> (u32, F64) {
  require not pile.is_settled(), term.domain.size == pile.layout.dimensions, start < pile.size()

  // Each lane that's done has the two halves of its own region.
  claim result.0 & ~rows.first_lanes(pile.size() - start) == 0
  claim every k in 0..lanes {
    if has_lane(result.0, k) {
      start + k < pile.size()
        and pile.layout.are_halves(
          pile.item(start + k),
          @halves[0].regions.get(k),
          @halves[1].regions.get(k),
        )
    }
  }

  claim @halves[0].is_graded() and @halves[1].is_graded()

  // The boxes that are sampled are those halves', first the lower ones and then the upper.
  claim RowRule.estimate.calls.size == 2
  claim before RowRule.estimate(_, _) { RowRule.set_half_widths called }
  claim before RowRule.set_half_widths(_, half_widths) {
    every k in 0..min(lanes, pile.size() - start) {
      has_half_widths(half_widths, k, term, pile.layout, pile.item(start + k))
    }
  }

  claim before RowRule.estimate(_, middles) {
    every k in 0..min(lanes, pile.size() - start) {
      has_middles(
        middles,
        k,
        term,
        pile.layout,
        pile.item(start + k),
        RowRule.estimate.calls.size == 1,
      )
    }
  }

  dimensions = term.domain.size
  integrand = term.plain_integrand() else panic("a product has no piles")
  @rule.set_function(integrand, dimensions, math.sum_of(term.domain, resolution))
  @half_widths.grow_to(dimensions, zeros)
  @lower_middles.grow_to(dimensions, zeros)
  @upper_middles.grow_to(dimensions, zeros)

  pile.read_row(start, edit @parents)
  (volume, is_wide) = @split(term, pile.layout)
  @rule.set_half_widths(@half_widths[..dimensions])
  per_width = row(k => F64.epsilon() / @rule.box_reach[k])
  points_before = @rule.points
  for side in 0..2 {
    invariant RowRule.estimate.calls.size == side

    @measure(side, term, volume, per_width)
  }

  // A pair of rules can agree by accident, so the halves are also compared with their parent.
  doubt = row(k => {
    both = @measures[0].value[k] + @measures[1].value[k]
    share_of_change * (both - F64.from_bits(@parents.value[k])).abs()
  })

  var is_done = rows.first_lanes(pile.size() - start) & is_wide
  spec unlabeled = @halves
  for side in 0..2 { is_done &= @halves[side].finish(@measures[side], doubt) }
  prove every k in 0..lanes {
    if has_lane(is_done, k) {
      pile.layout.are_halves(
        pile.item(start + k),
        @halves[0].regions.get(k),
        @halves[1].regions.get(k),
      )
    }
  } by {
    prove has_lane(is_wide, k) and start + k < pile.size()
    packing.labels_are_ignored(
      pile.layout,
      unlabeled[0].regions.coarse[k],
      @halves[0].regions.coarse[k],
      @halves[0].regions.fine[k],
    )
    packing.labels_are_ignored(
      pile.layout,
      unlabeled[1].regions.coarse[k],
      @halves[1].regions.coarse[k],
      @halves[1].regions.fine[k],
    )
  }

  // The scalar sampler takes a deferred region's points again, and they're counted there.
  @evaluations += is_done.count_ones() * (@rule.points - points_before)
  (is_done, @parents.error(pile.grade, is_done))
}

// Adds the values of the halves that it has just made in these lanes, and takes off their parents'.
pub simd fn PileSampler.add_value_change(self, done: u32, edit change: ValueSum) {
  for halves in @halves { change.add_all(values_in(halves.regions, done, 1.0)) }
  change.add_all(values_in(@parents, done, -1.0))
}

inline fn values_in(regions: PackedRow, chosen: u32, sign: F64) -> Row {
  row(k => if has_lane(chosen, k) { sign * F64.from_bits(regions.value[k]) } else { 0.0 })
}

// Sets the halves' codes and sides. Returns their volume, and the lanes where they're wide enough
// to pack.
inline fn PileSampler.split(edit self, term: Term, layout: Layout) -> (Row, u32) {
  proved require term.domain.size == layout.dimensions
  proved require term.domain.size
    <= min(@half_widths.size, min(@lower_middles.size, @upper_middles.size))
  claim @parents == old @parents
  claim term.domain.size <= min(@half_widths.size, min(@lower_middles.size, @upper_middles.size))
  claim every k in 0..lanes {
    has_half_widths(@half_widths, k, term, layout, @parents.get(k))
      and has_middles(@lower_middles, k, term, layout, @parents.get(k), false)
      and has_middles(@upper_middles, k, term, layout, @parents.get(k), true)
  }

  claim every k in 0..lanes {
    if has_lane(result.1, k) {
      layout.are_halves(@parents.get(k), @halves[0].regions.get(k), @halves[1].regions.get(k))
    }
  }

  (coarse, fine) = (@parents.coarse, @parents.fine)
  var steps = [u64(0); lanes], volume = row(_ => F64(1 << term.domain.size))
  for axis, bounds in term.domain {
    invariant every k in 0..lanes {
      steps[k] == if axis_in(coarse[k]) < u64(axis) { layout.step(coarse[k], fine[k]) } else { 0 }
    }

    invariant every i in 0..axis { @has_sides(layout, i, term.domain[i]) }

    @split_axis(layout, axis, bounds, edit steps, edit volume)
  }

  @halves[0].set_words(layout, coarse, fine, steps, false)
  @halves[1].set_words(layout, coarse, fine, steps, true)

  min_step = layout.min_half_width()
  is_wide = rows.lanes_where(k => steps[k] >= min_step)
  prove every k in 0..lanes {
    if has_lane(is_wide, k) {
      layout.are_halves(@parents.get(k), @halves[0].regions.get(k), @halves[1].regions.get(k))
    }
  } by {
    packing.half_gives_halves(
      layout,
      @parents.get(k),
      @halves[0].regions.get(k),
      @halves[1].regions.get(k),
    )
  }

  (volume, is_wide)
}

// Sets the halves' sides on one axis, and the steps of the regions that are halved along it.
inline fn PileSampler.split_axis(
  edit self,
  layout: Layout,
  axis: Size,
  bounds: Bounds,
  edit steps: Words,
  edit volume: Row,
) {
  proved require axis < layout.dimensions
  claim @parents == old @parents
  claim identical(@half_widths, (old @half_widths).with_item_at(axis, @half_widths[axis]))
  claim identical(@lower_middles, (old @lower_middles).with_item_at(axis, @lower_middles[axis]))
  claim identical(@upper_middles, (old @upper_middles).with_item_at(axis, @upper_middles[axis]))
  claim every k in 0..lanes {
    (coarse, fine) = (@parents.coarse[k], @parents.fine[k])
    steps[k]
      == (old steps)[k] | if axis_in(coarse) == u64(axis) { layout.step(coarse, fine) } else { 0 }
  }

  claim @has_sides(layout, axis, bounds)

  width = bounds.high - bounds.low
  (coarse, fine) = (@parents.coarse, @parents.fine)
  edit half_width = @half_widths[axis]
  edit lower = @lower_middles[axis]
  edit upper = @upper_middles[axis]
  for k in 0..lanes {
    invariant every j in 0..k {
      identical(
        Side { middle: lower[j], half_width: half_width[j] },
        side_of_half(bounds, layout, @parents.get(j), false, axis),
      )
        and identical(
          Side { middle: upper[j], half_width: half_width[j] },
          side_of_half(bounds, layout, @parents.get(j), true, axis),
        )
    }

    code = layout.code(coarse[k], fine[k], axis)
    step = if axis_in(coarse[k]) == u64(axis) { half_width_of(code) >> 1 } else { 0 }
    steps[k] |= step
    share = fraction(half_width_of(code) -% step)
    volume[k] *= share
    half_width[k] = width * share
    lower[k] = width.mul_add(fraction(code -% step), bounds.low)
    upper[k] = width.mul_add(fraction(code +% step), bounds.low)
    proof packing.halves_are_a_step_wide(code)
  }
}

inline fn Halves.set_words(
  edit self,
  layout: Layout,
  coarse: Words,
  fine: Words,
  steps: Words,
  is_upper: Bool,
) {
  claim every k in 0..lanes {
    (@regions.coarse[k], @regions.fine[k]) == layout.half(coarse[k], fine[k], steps[k], is_upper)
  }

  for k in 0..lanes {
    (@regions.coarse[k], @regions.fine[k]) = layout.half(coarse[k], fine[k], steps[k], is_upper)
  }
}

inline fn PileSampler.measure(edit self, side: Size, term: Term, volume: Row, per_width: Row) {
  claim @halves == old @halves and @parents == old @parents
  claim identical(@lower_middles, old @lower_middles)
    and identical(@upper_middles, old @upper_middles)

  dimensions = term.domain.size
  middles = if side == 0 { @lower_middles[..dimensions] } else { @upper_middles[..dimensions] }
  estimates = @rule.estimate(middles)

  // This is rounding's plain_noise.
  var reach = zeros
  for axis, bounds in term.domain {
    middle = middles[axis]
    reach = row(k => reach[k] + larger(middle[k].abs(), middle[k] - bounds.low))
  }

  scale = term.scale()
  edit measures = @measures[side]
  for k in 0..lanes {
    (lowest, highest) = (estimates.lowest[k], estimates.highest[k])
    from_sums = 16.0 * F64(dimensions) * F64.epsilon() * larger(-lowest, highest)
    rounding = (highest - lowest).mul_add(reach[k].mul_add(per_width[k], F64.epsilon()), from_sums)
    (gap, noise) = (estimates.gap[k] * volume[k], larger(rounding * volume[k], underflow))
    measures.value[k] = estimates.mean[k] * volume[k] * scale
    measures.error[k] = larger(gap, noise) * scale.abs()
    measures.axis[k] = estimates.axis[k]
    measures.settles_up_to[k] = if gap > noise { -1.0 } else { measures.error[k] }
  }
}

// Adds the doubt, and packs the measures. Returns a bit for each lane that a pile can hold.
inline fn Halves.finish(edit self, measures: Measures, doubt: Row) -> u32 {
  claim @is_graded() and @regions.fine == old @regions.fine
  claim every k in 0..lanes {
    packing.codes_in(@regions.coarse[k]) == packing.codes_in((old @regions.coarse)[k])
  }

  fits = rows.lanes_where(k => {
    (measures.value[k].abs() <= max_magnitude)
      & (packing.min_error <= measures.error[k])
      & (measures.error[k] <= max_magnitude)
  })

  for k in 0..lanes {
    (error, is_settled) = (measures.error[k], doubt[k] <= measures.settles_up_to[k])
    total = packing.round_up(if is_settled { error } else { error + doubt[k] })
    @regions.value[k] = measures.value[k].bits()
    @regions.coarse[k] = packing.label(@regions.coarse[k], rows.to_whole(measures.axis[k]), total)
    @grades[k] = packing.grade_of(total, is_settled, @regions.fine[k])
  }

  fits
}
